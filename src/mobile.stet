// Arranges creatures on a ladder of sticks. Each stick carries two or three creatures and the
// thread to the next stick down. Lengths are in millimeters.
part proofs/mobile

import random { Rng }
import ./creature { Figure }
import ./materials { Materials, Weight }

// Every stick can be cut from a skewer.
pub const max_stick_length = 300

const overhang = 12   // bare stick beyond the outer knots
const clearance = 10  // between anything and its neighbor

// A creature is named by its position in the list that was arranged.
pub type Hanging = creature(Size) | next_stick

// `at` is measured from the stick's left end, and `drop` is the length of the thread.
pub data Load { hanging: Hanging, weight: Weight, at: Size, drop: Int }

pub type Stick {
  pub readonly length: Int,
  pub readonly tie: Int,
  pub readonly loads: List<Load>,
  own_weight: Weight,
}
  // The tie is within half a millimeter of where the stick and its loads balance. Its own weight
  // acts at its middle.
  claim @total_weight() > 0
  claim (2 * moment_of(@loads) + @own_weight * @length - 2 * @tie * @total_weight()).abs()
    <= @total_weight()
  // It can be cut from a 30 cm skewer, and every knot is on it.
  claim 0 < @tie < @length <= 300
  claim every load in @loads { 0 < load.at < @length }

spec fn weight_of(loads: [Load]) -> Int { loads.sum(load => load.weight) }
spec fn moment_of(loads: [Load]) -> Int { loads.sum(load => load.weight * load.at) }
spec fn Stick.total_weight(self) -> Int { @own_weight + weight_of(@loads) }

fn Stick.balanced(length: Int, own_weight: Weight, take loads: List<Load>) -> Stick {
  proved require length <= max_stick_length, every load in loads { 0 < load.at < length }

  weight = own_weight + loads.sum(load => load.weight)
  twice_moment = own_weight * length + 2 * loads.sum(load => load.weight * load.at)
  if weight <= 0 { panic("every stick carries a creature") }
  Stick { length, tie: Int((twice_moment + weight).floor_div(2 * weight)), loads, own_weight }
}

pub spec fn is_sound(figures: [Figure], stock: Materials, sticks: [Stick]) -> Bool {
  hangs_each_once(figures, sticks)
    and has_true_weights(figures, stock, sticks)
    and every stick in sticks { has_room_to_turn(figures, stick) }
}

// Each creature is on exactly one thread, and so is each stick but the first.
spec fn hangs_each_once(figures: [Figure], sticks: [Stick]) -> Bool {
  (every index in 0..figures.size { times_hung(sticks, index) == 1 })
    and every level, stick in sticks {
      stick.loads.count(load => load.hanging is :next_stick) == Int(level < sticks.size - 1)
    }
}

spec fn times_hung(sticks: [Stick], index: Int) -> Int {
  sticks.sum(stick => stick.loads.count(load => load.hanging.is_creature(index)))
}

spec fn Hanging.is_creature(self, index: Int) -> Bool { self is :creature(hung) and hung == index }

// Each stick weighs its cut length, and each load all that hangs from it, so each stick hangs
// level.
spec fn has_true_weights(figures: [Figure], stock: Materials, sticks: [Stick]) -> Bool {
  every level, stick in sticks {
    weighs_truly(figures, stock, stick, weight_from(sticks, level + 1))
  }
}

spec fn weight_from(sticks: [Stick], level: Int) -> Int {
  if sticks.get(level) is some(stick) { stick.total_weight() } else { 0 }
}

spec fn weighs_truly(figures: [Figure], stock: Materials, stick: Stick, weight_below: Int) -> Bool {
  stick.own_weight == stock.weigh_stick(stick.length) and every load in stick.loads {
    match load.hanging {
      :creature(index) =>
        index < figures.size and load.weight == stock.weigh_card(figures[index].weight)
      :next_stick => load.weight == weight_below
    }
  }
}

// However they turn, each creature stays 10 mm from its stick, from its neighbors, and from the
// next stick and its thread. All that's further down hangs below that stick.
spec fn has_room_to_turn(figures: [Figure], stick: Stick) -> Bool {
  every at, load in stick.loads {
    if load.hanging is :creature(index) {
      figures.get(index) is some(figure)
        and load.drop - figure.above >= 10
        and every other_at, other in stick.loads {
          room = (other.at - load.at).abs() - figure.reach
          other_at == at or match other.hanging {
            :creature(next) => figures.get(next) is some(neighbor) and room - neighbor.reach >= 10
            :next_stick => room >= 10 and other.drop - (load.drop + figure.below) >= 10
          }
        }
    }
  }
}

// Returns the sticks, from the top down.
pub fn arrange(figures: [Figure], stock: Materials, seed: u64) -> List<Stick> {
  claim is_sound(figures, stock, result)

  // A stick can only be balanced once those below it have been cut.
  var sticks = List<Stick>(), rng = random.new(seed)
  var unhung = figures.size, weight_below: Weight = 0
  while unhung > 0 {
    first = unhung - tier_size(unhung)
    pendants = pendants_of(figures[first..unhung], first, stock, weight_below, edit rng)
    stick = space_out(pendants, stock, edit rng)
    weight_below = stick.own_weight + stick.loads.sum(load => load.weight)
    sticks.push(stick)
    unhung = first
  }

  sticks.reverse()
  sticks
}

// Returns how many of the creatures that are left go on the lowest of their sticks. From the top,
// twos and threes alternate, but no creature is left to hang by itself.
fn tier_size(unhung: Size) -> Size {
  min(unhung, if unhung % 5 is 0 | 3 { 3 } else { 2 })
}

// A load that has no place on its stick yet. It sweeps a circle of radius `reach` as it turns.
data Pendant { hanging: Hanging, weight: Weight, drop: Int, reach: Int }

// The next stick hangs below all of this one's creatures, so only its thread has to clear them.
fn pendants_of(
  tier: [Figure],
  first: Size,
  stock: Materials,
  weight_below: Weight,
  edit rng: Rng,
) -> List<Pendant> {
  claim result.count(pendant => pendant.hanging is :next_stick) == Int(weight_below > 0)
  claim every index: Int {
    result.count(pendant => pendant.hanging.is_creature(index))
      == Int(first <= index < first + tier.size)
  }

  claim every pendant in result { pendant.is_of(tier, first, stock, weight_below) }
  claim if tier.size <= 3 { fit_on_skewer(result) }
  claim every pendant in result {
    every thread in result {
      if thread.hanging is :next_stick { pendant.ends_above(tier, first, thread.drop - clearance) }
    }
  }

  var pendants = List<Pendant>(), lowest = 0
  for at, figure in tier {
    invariant every pendant in pendants { pendant.ends_above(tier, first, lowest) }

    invariant every pendant in pendants {
      pendant.hanging is :creature(_) and pendant.is_of(tier, first, stock, weight_below)
    }

    drop = (figure.above + clearance + rng.between(5, 30)).round_up(5)
    lowest = max(lowest, drop + figure.below)
    pendants.push(Pendant {
      hanging: :creature(first + at),
      weight: stock.weigh_card(figure.weight),
      drop,
      reach: figure.reach,
    })
  }

  if weight_below > 0 {
    drop = (lowest + clearance).round_up(5)
    thread = Pendant { hanging: :next_stick, weight: weight_below, drop, reach: 0 }
    pendants.insert(rng.between(1, tier.size - 1), thread)
  }

  pendants
}

// Gives each pendant room to turn, and a random share of what's left of a skewer.
fn space_out(pendants: [Pendant], stock: Materials, edit rng: Rng) -> Stick {
  require 1 <= pendants.size <= 4
  proved require fit_on_skewer(pendants)
  claim result.loads.size == pendants.size
  claim every j in 0..pendants.size {
    every i in 0..j {
      result.loads[j].at - result.loads[i].at >= pendants[i].reach + clearance + pendants[j].reach
    }
  }

  claim every i in 0..pendants.size { result.loads[i].is_for(pendants[i]) }
  claim result.loads.count(load => load.hanging is :next_stick)
    == pendants.count(pendant => pendant.hanging is :next_stick)
  claim every index: Int {
    result.loads.count(load => load.hanging.is_creature(index))
      == pendants.count(pendant => pendant.hanging.is_creature(index))
  }

  gaps =
    List.filled_by(pendants.size - 1, at => pendants[at].reach + clearance + pendants[at + 1].reach)
  spare = max_stick_length - 2 * overhang - gaps.sum()
  prove spare >= 0

  var loads = List<Load>(), at = overhang
  for index, pendant in pendants {
    invariant if index == 0 {
      at == overhang
    } else {
      at == loads[index - 1].at
        and at <= overhang + gaps[..index - 1].sum() + (index - 1) * (spare / 3)
    }

    invariant every i in 0..loads.size { overhang <= loads[i].at <= at }

    // Any two loads have room, and not only neighbors.
    invariant every j in 0..loads.size {
      every i in 0..j {
        loads[j].at - loads[i].at >= pendants[i].reach + clearance + pendants[j].reach
      }
    }

    if index > 0 { at += gaps[index - 1] + rng.between(0, spare / 3) }
    loads.push(Load { hanging: pendant.hanging, weight: pendant.weight, at, drop: pendant.drop })
  }

  length = at + overhang
  Stick.balanced(length, stock.weigh_stick(length), loads)
}
