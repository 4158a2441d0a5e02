const usual = Odds { yes: 1, no: 1, truth: 4 }

// Of 24 answers, 4 should be forced yeses and 16 truthful, so 12 yeses mean 8 in 16. Two standard
// deviations and a half answer come to 4.15 yeses, or 6.2 people either side of 12.
expect estimate(usual, 24, 12) == Estimate { low: 25, rate: 50, high: 75 }

// Here 8 should be forced yeses and 12 truthful, so 12 yeses mean 4 in 12. With yes and no swapped,
// 4 are forced, and they mean 8 in 12.
expect estimate(Odds { yes: 2, no: 1, truth: 3 }, 24, 12) == Estimate { low: 0, rate: 33, high: 67 }

expect estimate(Odds { yes: 1, no: 2, truth: 3 }, 24, 12)
  == Estimate { low: 33, rate: 67, high: 100 }

test "eleven answers get no estimate, and twelve do" {
  expect estimate(usual, each(0, 1, 11), 0) is none
  expect estimate(usual, 12, 0) is not none
}

// Ann knows what she said. If the result showed that she was alone in it, she'd know what each of
// her teammates had said.
test "the only athlete to say yes, or to say no, can't tell that from the result" {
  size = each(10, 11, 12)
  expect estimate(usual, size, 1) == estimate(usual, size, 2)
  expect estimate(usual, size, size - 1) == estimate(usual, size, size - 2)
}

test "the number of yeses is only published if three said yes and three said no" {
  expect publishable_count(12, each(0, 1, 2, 10, 11, 12)) is none
  expect publishable_count(12, 3) == 3 and publishable_count(12, 9) == 9
  expect publishable_count(80, 3) == 3 and publishable_count(80, 78) is none
  expect publishable_count(11, 5) is none
}

test "fewer yeses than the dice should force is 0%, and still has a range" {
  expect estimate(usual, 24, each(0..=4)) == Estimate { low: 0, rate: 0, high: 25 }
  expect estimate(usual, 24, each(20..=24)) == Estimate { low: 75, rate: 100, high: 100 }
}

test "the largest group gets a tight range" {
  expect estimate(usual, 100_000_000, 50_000_000) == Estimate { low: 49, rate: 50, high: 51 }
}

fn is_in_range(found: Estimate, size: Int, true_count: Int) -> Bool {
  found.low * size <= 100 * true_count <= found.high * size
}

// This uses no approximation. It adds up the chance of every way that the dice could fall.
test "for every die and true count, the range holds the true rate at least 19 times in 20" {
  set_time_limit(2m)
  (yes, no) = (each(1..=4), each(1..=4))
  if yes + no > 5 { return }
  odds = Odds { yes, no, truth: 6 - yes - no }

  // For each true count, this has the chance of 0 yeses, of 1, and so on. People join one by one.
  var chances: List<List<F64>> = [[1.0]]
  for size in 1..=500 {
    var all_true = copy chances[size - 1]
    add_person(edit all_true, odds.yes + odds.truth)
    for edit row in chances { add_person(edit row, odds.yes) }
    chances.push(all_true)
    if size < 12 { continue }

    estimates = List.filled_by(size + 1, yes_count => estimate(odds, size, yes_count) else never)
    for true_count, row in chances {
      var coverage = 0.0
      for yes_count, chance in row {
        if is_in_range(estimates[yes_count], size, true_count) { coverage += chance }
      }

      expect 0.95 <= coverage <= 1.000001
    }
  }
}

// Adds someone who says yes on this many faces.
fn add_person(edit chances: List<F64>, yes_faces: Int) {
  says_yes = F64(yes_faces) / 6.0
  chances.push(0.0)
  for count in reverse 0..chances.size - 1 {
    chances[count + 1] += chances[count] * says_yes
    chances[count] *= 1.0 - says_yes
  }
}

// The rolls that this leaves out are counted as misses, so the true chance is a little higher.
test "the range holds the true rate as often in much larger groups" {
  set_time_limit(2m)
  (yes, no) = (each(1..=4), each(1..=4))
  if yes + no > 5 { return }
  odds = Odds { yes, no, truth: 6 - yes - no }
  for size in [501, 750, 1_000, 3_001, 10_000, 100_000] {
    for true_count in [0, 1, size / 100, size / 7, size / 2, size - size / 9, size - 1, size] {
      (true_fewest, true_chances) = likely_yes_counts(true_count, odds.yes + odds.truth)
      (false_fewest, false_chances) = likely_yes_counts(size - true_count, odds.yes)
      is_covered = List.filled_by(true_chances.size + false_chances.size - 1, extra => {
        found = estimate(odds, size, true_fewest + false_fewest + extra) else never
        is_in_range(found, size, true_count)
      })

      var coverage = 0.0
      for i, true_chance in true_chances {
        for j, false_chance in false_chances {
          if is_covered[i + j] { coverage += true_chance * false_chance }
        }
      }

      expect 0.95 <= coverage <= 1.000001
    }
  }
}

// For people who each say yes on this many faces, returns the fewest yeses that have a chance of
// one in a million, and the chance of that number and of each one after it that does.
fn likely_yes_counts(people: Int, yes_faces: Int) -> (Int, List<F64>) {
  says_yes = F64(yes_faces) / 6.0
  var fewest = 0, chances = List<F64>(), log_chance = F64(people) * (1.0 - says_yes).ln()
  for count in 0..=people {
    if log_chance > -13.8 {
      if chances.is_empty() { fewest = count }
      chances.push(log_chance.exp())
    }

    log_chance += (F64(people - count) / F64(count + 1) * says_yes / (1.0 - says_yes)).ln()
  }

  (fewest, chances)
}
