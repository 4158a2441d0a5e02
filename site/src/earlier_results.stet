// Sets a question's result beside those from the last few times that it was asked.
import locale
import ../../share/estimate { Estimate }
import ../../src/history { PastResult }
import ./range_bar { RangeBar }

pub view EarlierResults(found: Estimate, earlier: List<PastResult>) {
  last_time = earlier.first() else return

  <div class="earlier">
    <p class="trend">{trend(last_time.found, found)}</p>
    for past in earlier {
      <p class="past">
        <a href="/surveys/{past.survey_id}">{locale.moment_date(past.closed_at)}</a>
        " "
        <strong>"{past.found.rate}%"</strong>
      </p>
      <RangeBar found={past.found}/>
    }
  </div>
}

// With a small team, two rates can be far apart by luck alone. So this goes by the ranges.
fn trend(before: Estimate, now: Estimate) -> Str {
  if now.high < before.low {
    return "Lower than last time, by more than the dice would explain."
  }

  if now.low > before.high {
    return "Higher than last time, by more than the dice would explain."
  }

  "The range overlaps last time's, so any difference may be just the dice."
}

test "rates that are far apart aren't called different while their ranges touch" {
  lower = Estimate { low: 0, rate: 20, high: 45 }
  higher = Estimate { low: 45, rate: 70, high: 95 }
  expect trend(lower, higher).contains("overlaps") and trend(higher, lower).contains("overlaps")
}
