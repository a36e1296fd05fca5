// A mobile that's ready to print, and the names that every page gives its parts.
import ./creature { Creature }
import ./eyes { Punch }
import ./materials { Materials }
import ./mobile { Hanging, Stick }

pub type Design {
  pub readonly seed: u64,
  pub readonly stock: Materials,
  pub readonly punch: Punch?,
  pub readonly creatures: List<Creature>,
  pub readonly sticks: List<Stick>,
}
  // The sticks were arranged for the very creatures and materials that are printed with them.
  claim mobile.is_sound(@creatures.map(Creature.figure), @stock, @sticks)

pub fn Design.grow(seed: u64, count: Size, stock: Materials, punch: Punch?) -> Design {
  creatures = creature.grow_all(seed, count, punch)
  sticks = mobile.arrange(creatures.map(Creature.figure), stock, seed)
  Design { seed, stock, punch, creatures, sticks }
}

pub fn Design.creature_label(self, index: Size) -> Text { "{index + 1}. {@creatures[index].name}" }

// `level` is that of the stick that it hangs from.
pub fn Design.load_label(self, hanging: Hanging, level: Size) -> Text {
  match hanging {
    :creature(index) => @creature_label(index)
    :next_stick => "stick {level + 2}"
  }
}
