// What the steps of `arrange` tell each other about pendants and sticks.
part of mobile

// It stands for a creature, or for all that's below its stick.
spec fn Pendant.is_of(self, figures: [Figure], stock: Materials, weight_below: Int) -> Bool {
  match @hanging {
    :creature(index) => figures.get(index) is some(figure)
      and @weight == stock.weigh_card(figure.area)
      and @reach == figure.reach
      and @drop >= figure.above + clearance
    :next_stick => @weight == weight_below and @reach == 0
  }
}

spec fn Pendant.ends_above(self, figures: [Figure], depth: Int) -> Bool {
  if @hanging is :creature(index) and figures.get(index) is some(figure) {
    @drop + figure.below <= depth
  }
}

// They stand for the tier's creatures and all that's below them, in any order.
spec fn stand_for(
  pendants: [Pendant],
  figures: [Figure],
  tier: [Int],
  stock: Materials,
  weight_below: Int,
) -> Bool {
  pendants.count(pendant => pendant.hanging is :next_stick) == Int(weight_below > 0)
    and pendants.count(pendant => pendant.hanging is :creature(_)) == tier.size
    and (every index in 0..figures.size {
      pendants.count(pendant => pendant.hanging.is_creature(index)) == tier.count_of(index)
    })
    and (every pendant in pendants { pendant.is_of(figures, stock, weight_below) })
    and every pendant in pendants {
      every thread in pendants {
        if thread.hanging is :next_stick { pendant.ends_above(figures, thread.drop - clearance) }
      }
    }
}

spec fn have_no_negatives(pendants: [Pendant]) -> Bool {
  every pendant in pendants { pendant.weight >= 0 and pendant.reach >= 0 }
}

spec fn Load.pendant(self) -> Pendant {
  Pendant { hanging: @hanging, weight: @weight, drop: @drop, reach: @reach }
}

// Any two loads have room, and not only neighbors.
spec fn are_spaced_out(loads: [Load]) -> Bool {
  every j in 0..loads.size {
    every i in 0..j {
      loads[j].at - loads[i].at >= loads[i].reach + clearance + loads[j].reach
    }
  }
}

spec fn Stick.is_cut_from(self, stock: Materials) -> Bool {
  @length <= stock.stick_length and @own_weight == stock.weigh_stick(@length)
}

// These are the lowest sticks of a sound mobile, and they carry the creatures in `hung`.
spec fn is_sound_so_far(figures: [Figure], stock: Materials, sticks: [Stick], hung: [Int]) -> Bool {
  creatures_on(sticks) == hung.size
    and (every index in 0..figures.size { times_hung(sticks, index) == hung.count_of(index) })
    and (every level, stick in sticks {
      stick.loads.count(load => load.hanging is :next_stick) == Int(level < sticks.size - 1)
    })
    and has_true_weights(figures, stock, sticks)
    and (figures.size == 1 or has_room_to_tie(sticks))
    and every stick in sticks {
      stick.length <= stock.stick_length and has_room_to_turn(figures, stick)
    }
}

spec fn Stick.carries(
  self,
  figures: [Figure],
  tier: [Int],
  stock: Materials,
  weight_below: Int,
) -> Bool {
  @loads.count(load => load.hanging is :next_stick) == Int(weight_below > 0)
    and @loads.count(load => load.hanging is :creature(_)) == tier.size
    and (every index in 0..figures.size {
      @loads.count(load => load.hanging.is_creature(index)) == tier.count_of(index)
    })
    and weighs_truly(figures, stock, self, weight_below)
    and has_room_to_turn(figures, self)
}

proof fn any_order_stands_for(
  row: [Pendant],
  pendants: [Pendant],
  figures: [Figure],
  tier: [Int],
  stock: Materials,
  weight_below: Int,
) {
  require is_permutation(row, pendants), stand_for(pendants, figures, tier, stock, weight_below)
  claim stand_for(row, figures, tier, stock, weight_below)
}

proof fn carries_its_pendants(
  stick: Stick,
  figures: [Figure],
  tier: [Int],
  stock: Materials,
  weight_below: Int,
) {
  require stand_for(stick.loads.map(Load.pendant), figures, tier, stock, weight_below)
  require stick.is_cut_from(stock), are_spaced_out(stick.loads)
  claim stick.carries(figures, tier, stock, weight_below)
}

proof fn stays_sound_under(
  top: Stick,
  sticks: [Stick],
  figures: [Figure],
  stock: Materials,
  tier: [Int],
  hung: [Int],
) {
  require is_sound_so_far(figures, stock, sticks, hung)
  require top.carries(figures, tier, stock, weight_from(sticks, 0)),
    top.length <= stock.stick_length
  require figures.size == 1 or tier.size + hung.size > 12 or top.has_clear_tie()
  claim is_sound_so_far(figures, stock, [top] + sticks, tier + hung)

  prove every level in 0..sticks.size { identical(([top] + sticks)[level + 1..], sticks[level..]) }
}
