// A team's results as a CSV file. It's made from the list that the team's page shows, so it can't
// have anything that its reader may not see, or a rate that differs from the page's.
import browser
import csv
import icons { Icon }
import time
import ../../share/stage { Outcome }
import ../../src/surveys { ShownSurvey }

const header: List<Text> = [
  "closed", "survey", "teams", "question", "asked", "answered", "said_yes", "yes_faces", "no_faces",
  "rate", "low", "high",
]

// Without this, Excel garbles accents.
const byte_order_mark = "\u{feff}"

pub view DownloadButton(team_id: Text) {
  // The screen may be out of date, or its reader may have left the team, so this asks afresh.
  fn download() {
    listed = await Server.surveys.list(team_id)
    Files.download(File([byte_order_mark + as_csv(listed)], "results.csv", type: "text/csv"))
  }

  <button on.click={await download()}><Icon name={icons.download}/>"Download results"</button>
  <small class="muted">
    "The file has no number of yeses if fewer than three said yes or fewer than three said no, or "
    "if the survey closed before those were kept."
  </small>
}

fn as_csv(listed: [ShownSurvey]) -> Text {
  // `Writer.for_people` has rules of its own for apostrophes and quotes, which aren't the file's.
  var sheet = csv.Writer.for_programs(',')
  sheet.write_row(header)

  // An id sorts after those of older surveys.
  for survey in listed
      .filter(it => it.stage.result() is not none)
      .sorted_by(it => (result_of(it).closed_at, copy it.id)) {
    for i in 0..survey.plan.questions.size { sheet.write_row(cells(survey, i)) }
  }

  sheet.take_text()
}

fn result_of(survey: ShownSurvey) -> read Outcome {
  survey.stage.result() else panic("only a survey that has a result gets rows")
}

fn cells(survey: ShownSurvey, question: Size) -> List<Text> {
  outcome = result_of(survey)
  (odds, found) = (survey.plan.die.odds(), outcome.estimates[question])
  [
    "{time.date(outcome.closed_at)}",
    inert(survey.plan.title),
    inert(survey.teams.join("; ")),
    inert(survey.plan.questions[question].text),
    "{survey.asked_count}",
    "{survey.answer_count}",
    if outcome.said_yes.get(question) is some(some(count)) { "{count}" } else { "" },
    "{odds.yes}",
    "{odds.no}",
    "{found.rate}",
    "{found.low}",
    "{found.high}",
  ]
}

// Some spreadsheets split cells at semicolons or tabs, and skip the spaces and quotes that follow.
spec fn follows_a_split(text: [u8], at: Int) -> Bool {
  any split in 0..at {
    text[split] is ';' | '\t' | '\r' | '\n' and every i in split + 1..at { text[i] is ' ' | '"' }
  }
}

spec fn starts_no_formula(text: [u8]) -> Bool {
  every at in 0..text.size {
    if text[at] is '=' | '+' | '-' | '@' { at > 0 and not follows_a_split(text, at) }
  }
}

// A spreadsheet would run a cell that starts like a formula.
fn inert(text: Str) -> Text {
  claim starts_no_formula(result.bytes)

  var guarded = List<u8>(), is_after_split = false
  for byte in text.bytes {
    invariant starts_no_formula(guarded)
    invariant is_after_split or not follows_a_split(guarded, guarded.size)

    if byte is '=' | '+' | '-' | '@' and (guarded.is_empty() or is_after_split) {
      guarded.push('\'')
    }

    guarded.push(byte)
    is_after_split = byte is ';' | '\t' | '\r' | '\n' or (is_after_split and byte is ' ' | '"')
  }

  Text(guarded.utf8() else panic("an apostrophe only goes before an ASCII sign"))
}
