// What each leg carries, in whole kilograms.
import ./balance { Offset, Strand }
import ./rig { Bridle, Weight }

// A tension is rounded up, but not by the solver's rounding alone: 500.0000001 kg is 500 kg.
const milligrams_per_kg = 1_000_000

// An upward pull that's within a gram of a whole number is taken to be that number.
const grams_per_kg = 1000

// `upward` is the part of the tension that holds up the load.
pub data Force { tension: Int, upward: Int }

pub spec fn hold_up(forces: [Force], load: Int) -> Bool {
  forces.sum(force => force.upward) == load
    and every force in forces { 0 <= force.upward <= force.tension }
}

spec fn lift_of(strands: [Strand]) -> Int {
  strands.sum(strand => strand.pull_factor * strand.to_beam.z)
}

// To hold up the load, a strand has to pull with `load * pull_factor / lift` for each unit of its
// length. Its tension is never more than a milligram below that, or a kilogram above.
spec fn is_tension_in(tension: Int, strand: Strand, lift: Int, load: Int) -> Bool {
  pull = load * strand.pull_factor
  (tension * milligrams_per_kg + 1) * lift >= pull * strand.length * milligrams_per_kg
    and (tension - 1) * lift < pull * max(strand.length, strand.to_beam.z)
}

spec fn is_force_in(force: Force, strand: Strand, lift: Int, load: Int) -> Bool {
  is_tension_in(force.tension, strand, lift, load)
    and keeps_whole(force.upward, load * strand.pull_factor * strand.to_beam.z, lift)
}

// Whether `upward` is `pull / lift` rounded up or down, but never a whole number that's been taken
// to the next one. That would put it all but a gram of a kilogram away.
spec fn keeps_whole(upward: Int, pull: Int, lift: Int) -> Bool {
  (upward * lift - pull).abs() * grams_per_kg < (grams_per_kg - 1) * lift
}

// Whether one leg carries `tension`.
pub spec fn carries(strands: [Strand], leg: Int, tension: Int, load: Int) -> Bool {
  strands.get(leg) is some(strand) and is_tension_in(tension, strand, lift_of(strands), load)
}

// Whether a bridle with these strands is too flat, because one leg carries `tension`.
pub spec fn is_too_flat(strands: [Strand], leg: Int, tension: Int, load: Int) -> Bool {
  strands.size == 3 and tension > load and carries(strands, leg, tension, load)
}

pub spec fn are_forces_in(forces: [Force], strands: [Strand], load: Int) -> Bool {
  lift = lift_of(strands)
  lift > 0
    and forces.size == strands.size
    and hold_up(forces, load)
    and every at, force in forces { is_force_in(force, strands[at], lift, load) }
}

// Three legs can be nearly flat with no two of them 120 degrees apart, so their tensions tell.
pub fn Force.is_too_flat_for(self, bridle: Bridle) -> Bool {
  bridle.spots.size == 3 and @tension > bridle.load
}

// Returns the force in each leg.
pub fn in_legs(strands: [Strand], load: Weight) -> List<Force> {
  require every strand in strands { strand.to_beam.z > 0 and strand.length >= 0 }
  require strands.size <= 3 and any strand in strands { strand.pull_factor > 0 }
  claim are_forces_in(result, strands, load)

  var lift: i128 = 0
  for strand in strands { lift += i128(strand.pull_factor) * strand.to_beam.z }

  var forces = List<Force>(), lifted: i128 = 0, held = 0
  for at, strand in strands {
    invariant forces.size == at and hold_up(forces, held)

    // This is why the pulls add up to the load, and why there can't be more than three.
    invariant lifted == lift_of(strands[..at]) and is_near(held, load * lifted, lift, at)
    invariant if at == strands.size { held == load }

    own = i128(strand.pull_factor) * strand.to_beam.z
    upward = upward_pull(own * load, lifted * load, held, lift)
    forces.push(force_in(strand, upward, lift, load))
    lifted += own
    held += upward
  }

  forces
}

// Rounds `pull / lift`. The earlier legs pull `earlier / lift`, which was rounded to `held`.
fn upward_pull(pull: i128, earlier: i128, held: Int, lift: i128) -> Int {
  proved require lift > 0 and pull >= 0 and earlier >= 0
  claim is_whole(result, pull, lift)
    or (is_nearest_to(held + result, earlier + pull, lift)
      and not is_whole(result - 1, pull, lift)
      and not is_whole(result + 1, pull, lift))

  // The solver's error could round a running total down before a whole pull, and up after it.
  own = nearest(pull, lift)
  if (own * lift - pull).abs() * grams_per_kg <= lift { return own }

  // Rounding the running total, and not each pull, keeps the pulls adding up to the load.
  nearest(earlier + pull, lift) - held
}

fn nearest(pull: i128, lift: i128) -> Int {
  proved require lift > 0 and pull >= 0
  claim is_nearest_to(result, pull, lift)

  Int((2 * pull + lift) / (2 * lift))
}

spec fn is_nearest_to(rounded: Int, pull: Int, lift: Int) -> Bool {
  -lift < 2 * (rounded * lift - pull) <= lift
}

spec fn is_whole(rounded: Int, pull: Int, lift: Int) -> Bool {
  (rounded * lift - pull).abs() * grams_per_kg <= lift
}

// Whether `held` is what the first `legs` legs hold up. A whole pull can add a gram to the error.
spec fn is_near(held: Int, pull: Int, lift: Int, legs: Int) -> Bool {
  error = held * lift - pull
  if legs == 0 {
    held == 0
  } else if legs == 1 {
    is_nearest_to(held, pull, lift)
  } else {
    error.abs() * grams_per_kg <= (grams_per_kg / 2 + 2) * lift
  }
}

fn force_in(strand: Strand, upward: Int, lift: i128, load: Weight) -> Force {
  proved require lift > 0 and strand.length >= 0
  proved require keeps_whole(upward, load * strand.pull_factor * strand.to_beam.z, lift)
  claim is_force_in(result, strand, lift, load) and upward == result.upward <= result.tension

  tension = rounded_up(i128(load) * strand.pull_factor * strand.length, lift)

  // On a leg that's straight up, the upward pull may be rounded up when the tension isn't.
  Force { tension: max(tension, upward), upward }
}

fn rounded_up(pull: i128, lift: i128) -> Int {
  Int(pull / lift) + if pull % lift * milligrams_per_kg > lift { 1 } else { 0 }
}

// Whether `force` is the horizontal part of one leg's pull, rounded up as a tension is. `reach` is
// the leg's length as it's seen from above.
pub spec fn pulls_sideways(strands: [Strand], leg: Int, force: Int, load: Int) -> Bool {
  lift = lift_of(strands)
  strands.get(leg) is some(strand) and any reach: Int {
    pull = load * strand.pull_factor * reach
    is_root_of(reach, strand.to_beam.x * strand.to_beam.x + strand.to_beam.y * strand.to_beam.y)
      and (force * milligrams_per_kg + 1) * lift >= pull * milligrams_per_kg
      and ((force - 1) * milligrams_per_kg + 1) * lift < pull * milligrams_per_kg
  }
}

spec fn is_root_of(root: Int, squared: Int) -> Bool {
  root >= 0 and root * root <= squared < (root + 1) * (root + 1)
}

// Returns the horizontal part of one leg's pull.
pub fn sideways(strands: [Strand], leg: Int, load: Weight) -> Int {
  proved require 0 <= leg < strands.size and lift_of(strands) > 0
  claim pulls_sideways(strands, leg, result, load)

  lift = strands.sum(strand => i128(strand.pull_factor) * strand.to_beam.z)
  rounded_up(i128(load) * strands[leg].pull_factor * length_from_above(strands[leg].to_beam), lift)
}

// The square is too large for `isqrt`, so this searches for its root.
fn length_from_above(offset: Offset) -> Int {
  claim is_root_of(result, offset.x * offset.x + offset.y * offset.y)

  squared = Offset { ..offset, z: 0 }.squared()
  var low = 0, high = offset.x.abs() + offset.y.abs() + 1
  while high - low > 1 {
    // The root is at least `low`, and less than `high`.
    invariant 0 <= low < high and low * low <= squared < high * high

    middle = (low + high) / 2
    if i128(middle) * middle <= squared { low = middle } else { high = middle }
  }

  low
}
