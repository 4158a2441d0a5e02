// All that's kept of a survey's answers: how many said yes to each question.
import ../share/estimate {
  Estimate, HeadCount, estimate, largest_group, publishable_count, smallest_group,
}
import ../share/plan { Plan }

pub data Tally { yes_counts: List<HeadCount> }

pub fn Tally.new(question_count: Size) -> Tally {
  Tally { yes_counts: List.filled(question_count, 0) }
}

// An answer is true for yes.
pub fn Tally.with_answers(self, answers: [Bool]) -> Tally {
  require answers.size == @yes_counts.size, @yes_counts.all(count => count < largest_group)
  claim never panics
  claim result.yes_counts.size == @yes_counts.size
  claim every i, is_yes in answers {
    result.yes_counts[i] == @yes_counts[i] + if is_yes { 1 } else { 0 }
  }

  var yes_counts = copy @yes_counts
  for i, is_yes in answers {
    if is_yes { yes_counts[i] += 1 }
  }

  Tally { yes_counts }
}

// Returns an estimate for each question, or none at all if the group is too small.
pub fn Tally.estimates(self, asked: Plan, size: HeadCount) -> List<Estimate> {
  require @yes_counts.size == asked.questions.size
  claim result.size == if size < 12 { 0 } else { asked.questions.size }
  claim every i, found in result { estimate(asked.die.odds(), size, @yes_counts[i]) == found }

  var found = List<Estimate>()
  for i in 0..asked.questions.size {
    found.push(estimate(asked.die.odds(), size, @yes_counts[i]) else return [])
  }

  found
}

// Returns an item for each question, or none at all if the group is too small.
pub fn Tally.publishable_counts(self, size: HeadCount) -> List<HeadCount?> {
  if size < smallest_group { return [] }
  @yes_counts.map(count => publishable_count(size, count))
}

// If two athletes had given each other's answers, the tally would be the same.
pub proof fn forgets_who_said_what(tally: Tally, first: [Bool], second: [Bool]) {
  require first.size == tally.yes_counts.size, second.size == tally.yes_counts.size
  require tally.yes_counts.all(count => count + 2 <= largest_group)
  claim tally.with_answers(first).with_answers(second).yes_counts
    == tally.with_answers(second).with_answers(first).yes_counts
}

expect Tally(3).with_answers([true, false, true]).with_answers([true, false, false]).yes_counts
  == [2, 0, 1]
