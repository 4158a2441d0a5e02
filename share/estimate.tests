const usual = Odds { yes: 1, no: 1, truth: 4 }

// Of 24 answers, 4 should be forced yeses and 16 truthful, so 12 yeses mean 8 in 16. Two standard
// deviations and a half answer come to 4.15 yeses, or 6.2 people either side of 12.
expect estimate(usual, 24, 12) == Estimate { low: 25, rate: 50, high: 75 }

// Here 8 should be forced yeses and 12 truthful, so 12 yeses mean 4 in 12. With yes and no swapped,
// 4 are forced, and they mean 8 in 12.
expect estimate(Odds { yes: 2, no: 1, truth: 3 }, 24, 12) == Estimate { low: 0, rate: 33, high: 67 }

expect estimate(Odds { yes: 1, no: 2, truth: 3 }, 24, 12)
  == Estimate { low: 33, rate: 67, high: 100 }

test "nine answers get no estimate, and ten do" {
  expect estimate(usual, each(0, 1, 9), 0) is none
  expect estimate(usual, 10, 0) is not none
}

test "fewer yeses than the dice should force is 0%, and still has a range" {
  expect estimate(usual, 24, each(0..=4)) == Estimate { low: 0, rate: 0, high: 25 }
  expect estimate(usual, 24, each(20..=24)) == Estimate { low: 75, rate: 100, high: 100 }
}

test "the largest group gets a tight range" {
  expect estimate(usual, 100_000_000, 50_000_000) == Estimate { low: 49, rate: 50, high: 51 }
}

// This uses no approximation. It adds up the chance of every way that the dice could fall.
test "for every die and true count, the range holds the true rate at least 19 times in 20" {
  (yes, no) = (each(1..=4), each(1..=4))
  if yes + no > 5 { return }
  odds = Odds { yes, no, truth: 6 - yes - no }
  for size in 10..=60 {
    estimates = List.filled_by(size + 1, yes_count => estimate(odds, size, yes_count) else never)
    for true_count in 0..=size {
      var coverage = 0.0
      for yes_count, chance in chances_of_yes_counts(odds, size, true_count) {
        found = estimates[yes_count]
        if found.low * size <= 100 * true_count <= found.high * size { coverage += chance }
      }

      expect coverage >= 0.95
    }
  }
}

// Returns the chance of 0 yeses, of 1, and so on, by having each person roll in turn.
fn chances_of_yes_counts(odds: Odds, size: Int, true_count: Int) -> List<F64> {
  var chances = List.filled(size + 1, 0.0)
  chances[0] = 1.0
  for person in 0..size {
    says_yes = F64(odds.yes + if person < true_count { odds.truth } else { 0 }) / 6.0
    for count in reverse 0..=person {
      chances[count + 1] += chances[count] * says_yes
      chances[count] *= 1.0 - says_yes
    }
  }

  chances
}
