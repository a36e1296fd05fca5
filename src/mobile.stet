// Arranges creatures on a ladder of sticks. Each stick carries up to three creatures and the
// thread to the next stick down. Lengths are in millimeters.
part proofs/mobile

import random { Rng }
import ./creature { Figure }
import ./materials { Materials, Weight }

const overhang = 10   // bare stick beyond the outer knots
const clearance = 10  // between anything and its neighbor
const knot_room = 5   // between any two knots, whether they're two loads' or one is the tie

// A stick carries up to three creatures and the thread to the next stick.
const max_pendants = 4

// With more creatures than this below it, a stick balances too near the next one's thread.
const max_creatures_for_knot_room = 12

// A creature is named by its position in the list that was arranged.
pub type Hanging = creature(Size) | next_stick

// `at` is measured from the stick's left end, and `drop` is the length of the thread. It sweeps a
// circle of radius `reach` as it turns.
pub data Load { hanging: Hanging, weight: Weight, at: Size, drop: Int, reach: Int }

pub type Stick {
  pub readonly length: Int,
  pub readonly tie: Int,
  pub readonly loads: List<Load>,
  own_weight: Weight,
}
  // The tie is within half a millimeter of where the stick and its loads balance. Its own weight
  // acts at its middle.
  claim @total_weight() > 0
  claim (2 * moment_of(@loads) + @own_weight * @length - 2 * @tie * @total_weight()).abs()
    <= @total_weight()
  // Every knot is 10 mm from both ends, and the loads' knots are 5 mm apart.
  claim 10 <= @tie <= @length - 10
  claim every load in @loads { 10 <= load.at <= @length - 10 }
  claim every j in 0..@loads.size {
    every i in 0..j { @loads[j].at - @loads[i].at >= 5 }
  }

spec fn weight_of(loads: [Load]) -> Int { loads.sum(load => load.weight) }
spec fn moment_of(loads: [Load]) -> Int { loads.sum(load => load.weight * load.at) }
spec fn Stick.total_weight(self) -> Int { @own_weight + weight_of(@loads) }

fn Stick.balanced(length: Int, own_weight: Weight, take loads: List<Load>) -> Stick {
  proved require every load in loads { overhang <= load.at <= length - overhang }
  proved require every j in 0..loads.size {
    every i in 0..j { loads[j].at - loads[i].at >= knot_room }
  }

  proved require loads.size > 0, own_weight >= 0, every load in loads { load.weight >= 0 }
  claim result.length == length, result.own_weight == own_weight, identical(result.loads, old loads)

  prove every end in 0..=loads.size {
    overhang * weight_of(loads[..end])
      <= moment_of(loads[..end])
      <= (length - overhang) * weight_of(loads[..end])
  }

  weight = own_weight + loads.sum(load => load.weight)
  twice_moment = own_weight * length + 2 * loads.sum(load => load.weight * load.at)
  if weight <= 0 { panic("every stick carries a creature") }
  Stick { length, tie: Int((twice_moment + weight).floor_div(2 * weight)), loads, own_weight }
}

pub spec fn is_sound(figures: [Figure], stock: Materials, sticks: [Stick]) -> Bool {
  hangs_each_once(figures, sticks)
    and has_true_weights(figures, stock, sticks)
    and (figures.size == 1 or has_room_to_tie(sticks))
    and every stick in sticks {
      stick.length <= stock.stick_length and has_room_to_turn(figures, stick)
    }
}

// Each creature is on exactly one thread, and so is each stick but the first.
spec fn hangs_each_once(figures: [Figure], sticks: [Stick]) -> Bool {
  (every index in 0..figures.size { times_hung(sticks, index) == 1 })
    and every level, stick in sticks {
      stick.loads.count(load => load.hanging is :next_stick) == Int(level < sticks.size - 1)
    }
}

spec fn times_hung(sticks: [Stick], index: Int) -> Int {
  sticks.sum(stick => stick.loads.count(load => load.hanging.is_creature(index)))
}

spec fn Hanging.is_creature(self, index: Int) -> Bool { self is :creature(hung) and hung == index }

// Each stick weighs its cut length, and each load all that hangs from it, so each stick hangs
// level.
spec fn has_true_weights(figures: [Figure], stock: Materials, sticks: [Stick]) -> Bool {
  every level, stick in sticks {
    weighs_truly(figures, stock, stick, weight_from(sticks, level + 1))
  }
}

spec fn weight_from(sticks: [Stick], level: Int) -> Int {
  if sticks.get(level) is some(stick) { stick.total_weight() } else { 0 }
}

spec fn weighs_truly(figures: [Figure], stock: Materials, stick: Stick, weight_below: Int) -> Bool {
  stick.own_weight == stock.weigh_stick(stick.length) and every load in stick.loads {
    match load.hanging {
      :creature(index) =>
        index < figures.size and load.weight == stock.weigh_card(figures[index].area)
      :next_stick => load.weight == weight_below
    }
  }
}

// A tie is 5 mm from the other knots, unless more than twelve creatures hang from it.
spec fn has_room_to_tie(sticks: [Stick]) -> Bool {
  every level, stick in sticks { creatures_on(sticks[level..]) > 12 or stick.has_clear_tie() }
}

spec fn Stick.has_clear_tie(self) -> Bool {
  every load in @loads { (load.at - @tie).abs() >= 5 }
}

spec fn creatures_on(sticks: [Stick]) -> Int {
  sticks.sum(stick => stick.loads.count(load => load.hanging is :creature(_)))
}

// However they turn, each creature stays 10 mm from its stick, from its neighbors, and from the
// next stick and its thread. All that's further down hangs below that stick.
spec fn has_room_to_turn(figures: [Figure], stick: Stick) -> Bool {
  every at, load in stick.loads {
    if load.hanging is :creature(index) {
      figures.get(index) is some(figure)
        and load.drop - figure.above >= 10
        and every other_at, other in stick.loads {
          room = (other.at - load.at).abs() - figure.reach
          other_at == at or match other.hanging {
            :creature(next) => figures.get(next) is some(neighbor) and room - neighbor.reach >= 10
            :next_stick => room >= 10 and other.drop - (load.drop + figure.below) >= 10
          }
        }
    }
  }
}

// In this order, each is 10 mm clear of the next, and the outer knots are 10 mm from the ends.
spec fn fit_along(pendants: [Pendant], length: Int) -> Bool {
  opaque

  gaps = range_list(1, pendants.size).sum(at => pendants[at - 1].reach + 10 + pendants[at].reach)
  10 + gaps + 10 <= length
}

// Returns the sticks, from the top down.
pub fn arrange(figures: [Figure], stock: Materials, seed: u64) -> List<Stick> {
  claim is_sound(figures, stock, result)

  var order = List.filled_by(figures.size, index => index), rng = random.new(seed)
  if hang(figures, order, stock, edit rng) is some(sticks) { return sticks }

  // A very light creature may not pull a short stick's tie clear of the next stick's thread. The
  // heaviest always can: a twelfth of the weight, 170 mm from that thread, moves the tie 14 mm, and
  // a twelfth of the sticks' weight moves it 7 mm. Nor can it pull the tie onto its own knot, which
  // would take 36 times the weight: a creature spans 74 mm with strokes of 3 mm, or more, and is at
  // most 88 by 74 mm.
  order.sort_by(index => -figures[index].area)
  hang(figures, order, stock, edit rng) else panic("creatures can be hung with the heaviest on top")
}

// Hangs the creatures in this order from the top, or returns none if one of them has no good place
// even on a stick of its own.
fn hang(figures: [Figure], order: [Int], stock: Materials, edit rng: Rng) -> List<Stick>? {
  proved require order.size == figures.size
  proved require every index in 0..figures.size { order.count_of(index) == 1 }
  claim if result is some(sticks) { is_sound(figures, stock, sticks) }

  // A stick can only be balanced once those below it have been cut.
  var sticks = List<Stick>(), weight_below: Weight = 0
  var unhung = order.size, size = tier_size(unhung)
  while unhung > 0 {
    invariant is_sound_so_far(figures, stock, sticks.reversed(), order[unhung..])

    if size == 0 { return none }
    first = unhung - size
    tier = order[first..unhung]
    pendants = pendants_of(figures, tier, stock, weight_below, edit rng)
    is_tie_excused = order.size == 1 or order.size - first > max_creatures_for_knot_room
    if lay_out(pendants, stock, is_tie_excused, edit rng) is some(stick) {
      proof any_order_stands_for(
        stick.loads.map(Load.pendant),
        pendants,
        figures,
        tier,
        stock,
        weight_below,
      )
      proof carries_its_pendants(stick, figures, tier, stock, weight_below)
      proof stays_sound_under(stick, sticks.reversed(), figures, stock, tier, order[unhung..])

      weight_below = stick.own_weight + stick.loads.sum(load => load.weight)
      sticks.push(stick)
      (unhung, size) = (first, tier_size(first))
    } else {
      size -= 1
    }
  }

  sticks.reverse()
  sticks
}

// Returns how many of the creatures that are left go on the lowest of their sticks, if they fit.
// From the top, twos and threes alternate, but no creature is left to hang by itself.
fn tier_size(unhung: Size) -> Size {
  min(unhung, if unhung % 5 is 0 | 3 { 3 } else { 2 })
}

// A load that has no place on its stick yet.
data Pendant { hanging: Hanging, weight: Weight, drop: Int, reach: Int }

// The next stick hangs below all of this one's creatures, so only its thread has to clear them.
fn pendants_of(
  figures: [Figure],
  tier: [Int],
  stock: Materials,
  weight_below: Weight,
  edit rng: Rng,
) -> List<Pendant> {
  claim stand_for(result, figures, tier, stock, weight_below), have_no_negatives(result)

  // Any three creatures fit, since the thread goes between two of them.
  claim if tier.size <= 3 { fit_along(result, 300) }

  var pendants = List<Pendant>(), lowest = 0
  for at, index in tier {
    invariant every pendant in pendants { pendant.ends_above(figures, lowest) }
    invariant every pendant in pendants {
      pendant.hanging is :creature(_) and pendant.is_of(figures, stock, weight_below)
    }

    invariant every other in 0..figures.size {
      pendants.count(pendant => pendant.hanging.is_creature(other)) == tier[..at].count_of(other)
    }

    figure = figures[index]
    drop = (figure.above + clearance + rng.between(5, 30)).round_up(5)
    lowest = max(lowest, drop + figure.below)
    pendants.push(Pendant {
      hanging: :creature(index),
      weight: stock.weigh_card(figure.area),
      drop,
      reach: figure.reach,
    })
  }

  if weight_below > 0 {
    drop = (lowest + clearance).round_up(5)
    thread = Pendant { hanging: :next_stick, weight: weight_below, drop, reach: 0 }
    pendants.insert(rng.between(1, max(1, tier.size - 1)), thread)
  }

  pendants
}

// Where a stick's spare length goes: a random share between each two pendants, or all of it in one
// place. Place 0 is the left end, and each of the others is after a pendant.
type Spacing = shared | all_at(Size)

// Returns every spacing for this many pendants, in the order to try them. Shared spacing looks
// best, and putting all that's spare in one place moves the tie furthest. The first that works is
// kept, so another order would change the mobiles that numbers grow.
fn spacings(count: Size) -> List<Spacing> {
  claim result.size > 0

  var all: List<Spacing> = [:shared]
  for place in 1..=count { all.push(:all_at(place)) }
  all.push(:all_at(0))
  all
}

// Looks for a way to hang the pendants that leaves room for the tie. It tries each spacing with
// each order, starting with the one that they came in, which looks best.
fn lay_out(pendants: [Pendant], stock: Materials, is_tie_excused: Bool, edit rng: Rng) -> Stick? {
  require 1 <= pendants.size <= max_pendants
  proved require have_no_negatives(pendants)

  // On a stick of 300 mm or more, they always fit, so only the tie can make this give up.
  spec they_fit = fit_along(pendants, stock.stick_length)
  proved require they_fit or stock.stick_length < 300
  claim if they_fit { space_out returned some(_) }
  claim if they_fit and is_tie_excused { result is not none }

  claim if result is some(stick) {
    is_permutation(stick.loads.map(Load.pendant), pendants)
      and stick.is_cut_from(stock)
      and are_spaced_out(stick.loads)
      and (is_tie_excused or stick.has_clear_tie())
  }

  for round, spacing in spacings(pendants.size) {
    // The first try has them in the order that they came in.
    invariant round == 0 or not they_fit or (space_out returned some(_) and not is_tie_excused)

    for number in 0..order_count(pendants.size) {
      invariant (round == 0 and number == 0)
        or not they_fit
        or (space_out returned some(_) and not is_tie_excused)

      stick = space_out(reordered(pendants, number), stock, spacing, edit rng) else continue
      if is_tie_excused or stick.loads.all(load => (load.at - stick.tie).abs() >= knot_room) {
        return stick
      }
    }
  }

  none
}

// Returns how many orders this many pendants can be put in, which is its factorial.
fn order_count(count: Size) -> Size {
  claim result > 0

  if count <= 1 { 1 } else { count * order_count(count - 1) }
}

// Each number below their `order_count` gives another order, and 0 leaves them as they are.
fn reordered(pendants: [Pendant], number: Size) -> List<Pendant> {
  claim is_permutation(result, pendants), number > 0 or identical(result, pendants)

  var row = copy pendants, choices = number
  for at in 1..row.size {
    invariant number > 0 or (choices == 0 and identical(row, pendants))

    row.swap(at, at - choices % (at + 1))
    choices /= at + 1
  }

  row
}

// Gives each pendant room to turn, or returns none if a stick is too short for that.
fn space_out(pendants: [Pendant], stock: Materials, spacing: Spacing, edit rng: Rng) -> Stick? {
  require 1 <= pendants.size <= max_pendants
  proved require have_no_negatives(pendants)
  claim (result is not none) == fit_along(pendants, stock.stick_length)
  claim if result is some(stick) {
    identical(stick.loads.map(Load.pendant), pendants)
      and stick.is_cut_from(stock)
      and are_spaced_out(stick.loads)
  }

  gaps =
    List.filled_by(pendants.size - 1, at => pendants[at].reach + clearance + pendants[at + 1].reach)
  spare = stock.stick_length - 2 * overhang - gaps.sum()
  if spare < 0 { return none }

  // The shares have to fit in what's spare even on a full stick, which has the most gaps. Any stick
  // is cut to the length that it uses, so one with fewer pendants comes out shorter.
  max_share = spare / (max_pendants - 1)

  var loads = List<Load>(), at = overhang
  for index, pendant in pendants {
    // Each load is right of all before it, so clearing its neighbor clears them all.
    invariant loads.size == index,
      are_spaced_out(loads),
      every i in 0..index {
        overhang <= loads[i].at <= at and loads[i].pendant() == pendants[i]
      }

    invariant if index == 0 {
      at == overhang
    } else {
      at == loads[index - 1].at
        and at
          <= overhang + gaps[..index - 1].sum() + match spacing {
            :shared => (index - 1) * max_share
            :all_at(place) => if place < index { spare } else { 0 }
          }
    }

    if index > 0 { at += gaps[index - 1] }
    match spacing {
      :shared => if index > 0 { at += rng.between(0, max_share) }
      :all_at(place) => if index == place { at += spare }
    }

    Pendant { hanging, weight, drop, reach } = pendant
    loads.push(Load { hanging, weight, at, drop, reach })
  }

  length = if spacing is :shared { at + overhang } else { stock.stick_length }
  Stick.balanced(length, stock.weigh_stick(length), loads)
}
