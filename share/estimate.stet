// Works out a group's true rate from answers that the dice have partly dictated.
//
// A die's chances are in sixths, so this counts yeses in sixths too. That keeps every step in whole
// numbers, and the server and the page always agree.
import ./die { Odds }

// A survey with fewer answers than this gets no estimate. It's the fewest for which one face forces
// two answers on average, which is what `hides_unanimous_teammates` needs.
pub const smallest_group = 12

// This is far more accounts than a server can hold. It lets the prover rule out overflow.
pub const largest_group = 100_000_000

pub type HeadCount = Int where 0 <= it <= largest_group

pub type Percent = Int where 0 <= it <= 100

// The true rate is between `low` and `high` at least 19 times in 20.
pub data Estimate { low: Percent, rate: Percent, high: Percent } where low <= rate <= high

// Estimates how many of `size` people would truthfully say yes, given that `yes_count` said it.
pub fn estimate(odds: Odds, size: HeadCount, yes_count: HeadCount) -> Estimate? {
  claim never panics
  claim (result is none) == (size < 12)
  claim if result is some(found) { is_nearest_rate(found.rate, odds, size, yes_count) }
  claim if result is some(found) {
    every true_count in 0..=size {
      if is_within_two_deviations(odds, size, yes_count, true_count) {
        found.low * size <= 100 * true_count <= found.high * size
      }
    }
  }

  if size < smallest_group { return none }
  prove every true_count in 0..=size {
    if is_within_two_deviations(odds, size, yes_count, true_count) {
      is_plausible(odds, size, unforced_sixths(odds, size, yes_count), true_count)
    }
  } by {
    clamping_only_helps(odds, size, yes_count, true_count)
  }

  estimate_from(odds, size, unforced_sixths(odds, size, yes_count))
}

// The textbook rate is (share of yeses - chance of a forced yes) / chance of the truth.
spec fn is_nearest_rate(rate: Int, odds: Odds, size: Int, yes_count: Int) -> Bool {
  (above, below) = (100 * (6 * yes_count - odds.yes * size), odds.truth * size)
  if above <= 0 {
    rate == 0
  } else if above >= 100 * below {
    rate == 100
  } else {
    -below <= 2 * (rate * below - above) <= below
  }
}

// Whether `yes_count` is within two standard deviations and half an answer of what `true_count`
// leads to on average. The mean is in sixths, and the variance in thirty-sixths.
spec fn is_within_two_deviations(odds: Odds, size: Int, yes_count: Int, true_count: Int) -> Bool {
  Odds { yes, no, truth } = odds
  mean = true_count * (yes + truth) + (size - true_count) * yes
  variance = true_count * (yes + truth) * no + (size - true_count) * yes * (no + truth)
  excess = (6 * yes_count - mean).abs() - 3
  excess <= 0 or excess * excess <= 4 * variance
}

// The number of yeses, if it's safe to publish. None would give away everyone's answer, and one
// would give the others' away to whoever said it. So would a gap that could only mean none or one,
// which is why two is left out as well. The same goes for noes.
pub fn publishable_count(size: HeadCount, yes_count: HeadCount) -> HeadCount? {
  claim result == if size >= 12 and 3 <= yes_count <= size - 3 { some(yes_count) } else { none }

  if size < smallest_group or min(yes_count, size - yes_count) <= 2 { none } else { yes_count }
}

// A result that showed that everyone had said the same would give away each person's answer. So a
// unanimous group gets just what it would if one of them had said the opposite.
pub proof fn hides_a_unanimous_group(odds: Odds, size: HeadCount) {
  require size > 0
  claim estimate(odds, size, 0) == estimate(odds, size, 1)
  claim estimate(odds, size, size) == estimate(odds, size, size - 1)
  claim publishable_count(size, 0) == publishable_count(size, 1)
  claim publishable_count(size, size) == publishable_count(size, size - 1)
}

// An athlete can take their own answer away from a result. So if all the others said the same, it's
// just what it would be if one of those had said the opposite.
pub proof fn hides_unanimous_teammates(odds: Odds, size: HeadCount, has_said_yes: Bool) {
  require size >= 2

  spec (own, others) = (if has_said_yes { 1 } else { 0 }, size - 1)
  claim estimate(odds, size, own) == estimate(odds, size, own + 1)
  claim estimate(odds, size, own + others) == estimate(odds, size, own + others - 1)
  claim publishable_count(size, own) == publishable_count(size, own + 1)
  claim publishable_count(size, own + others) == publishable_count(size, own + others - 1)
}

// How many points a range reaches each way if the true rate is a half, and the dice are average.
pub fn typical_margin(odds: Odds, size: HeadCount) -> Int {
  require size >= smallest_group

  found = estimate_from(odds, size, odds.truth * size / 2)
  (found.high - found.low).ceil_div(2)
}

// The yeses that are left once the expected forced ones are taken away. Luck can make that fewer
// than none or more than everyone's, and those cases count as none and as everyone's.
fn unforced_sixths(odds: Odds, size: HeadCount, yes_count: HeadCount) -> Int {
  (6 * yes_count - odds.yes * size).clamp(0, odds.truth * size)
}

// The range has every true count that the dice could plausibly have turned into these answers.
fn estimate_from(odds: Odds, size: HeadCount, unforced: Int) -> Estimate {
  require size >= smallest_group, 0 <= unforced <= odds.truth * size
  claim every true_count in 0..=size {
    if is_plausible(odds, size, unforced, true_count) {
      result.low * size <= 100 * true_count <= result.high * size
    }
  }

  var fewest = unforced / odds.truth, most = unforced.ceil_div(odds.truth)
  while fewest > 0 and is_plausible(odds, size, unforced, fewest - 1) { fewest -= 1 }
  while most < size and is_plausible(odds, size, unforced, most + 1) { most += 1 }

  prove every true_count in 0..=size {
    if is_plausible(odds, size, unforced, true_count) { fewest <= true_count <= most }
  } by {
    if true_count < fewest { has_no_gaps(odds, size, unforced, true_count, fewest - 1) }
    if true_count > most { has_no_gaps(odds, size, unforced, true_count, most + 1) }
  }

  everyone = odds.truth * size
  Estimate {
    low: 100 * fewest / size,
    rate: (200 * unforced + everyone) / (2 * everyone),
    high: (100 * most).ceil_div(size),
  }
}

// Whether the answers are within two standard deviations of what `true_count` would lead to. They
// get half an answer more room, since answers only come whole.
fn is_plausible(odds: Odds, size: HeadCount, unforced: Int, true_count: HeadCount) -> Bool {
  require 0 <= unforced <= 6 * size

  variance = true_count * (6 - odds.no) * odds.no + (size - true_count) * (6 - odds.yes) * odds.yes
  gap = max(0, (unforced - odds.truth * true_count).abs() - 3)
  gap * gap <= 4 * variance
}

// A count that's between a plausible one and the estimate is plausible too. So the search for each
// end of the range can stop at the first that isn't.
proof fn has_no_gaps(odds: Odds, size: HeadCount, unforced: Int, far: HeadCount, near: HeadCount) {
  require size >= smallest_group, 0 <= unforced <= odds.truth * size, far <= size, near <= size
  require (far <= near and odds.truth * near <= unforced)
    or (far >= near and odds.truth * near >= unforced)
  claim if is_plausible(odds, size, unforced, far) { is_plausible(odds, size, unforced, near) }
  decreases (near - far).abs()

  if far != near {
    next = if far < near { far + 1 } else { far - 1 }
    prove if is_plausible(odds, size, unforced, far) {
      is_plausible(odds, size, unforced, next)
    } by {
      cases odds.yes
      cases odds.no
    }

    has_no_gaps(odds, size, unforced, next, near)
  }
}

// Holding the yeses between none and everyone's only brings them nearer to each true count.
proof fn clamping_only_helps(
  odds: Odds,
  size: HeadCount,
  yes_count: HeadCount,
  true_count: HeadCount,
) {
  require true_count <= size, size >= smallest_group
  claim if is_within_two_deviations(odds, size, yes_count, true_count) {
    is_plausible(odds, size, unforced_sixths(odds, size, yes_count), true_count)
  }
}
