// What the steps of `arrange` tell each other about pendants.
part of mobile

// It stands for one of the tier's creatures, or for all that's below them.
spec fn Pendant.is_of(
  self,
  tier: [Figure],
  first: Int,
  stock: Materials,
  weight_below: Int,
) -> Bool {
  match @hanging {
    :creature(index) => tier.get(index - first) is some(figure)
      and @weight == stock.weigh_card(figure.weight)
      and @reach == figure.reach
      and @drop >= figure.above + clearance
    :next_stick => @weight == weight_below and @reach == 0
  }
}

spec fn Pendant.ends_above(self, tier: [Figure], first: Int, depth: Int) -> Bool {
  if @hanging is :creature(index) and tier.get(index - first) is some(figure) {
    @drop + figure.below <= depth
  }
}

// Four only fit if one in the middle is a bare thread.
spec fn fit_on_skewer(pendants: [Pendant]) -> Bool {
  (every pendant in pendants { 0 <= pendant.reach <= 60 })
    and (pendants.size < 4 or pendants[1].reach == 0 or pendants[2].reach == 0)
}

spec fn Load.is_for(self, pendant: Pendant) -> Bool {
  @hanging == pendant.hanging and @weight == pendant.weight and @drop == pendant.drop
}
