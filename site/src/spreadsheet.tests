import unicode
import ../../share/die { usual_die }
import ../../share/estimate { Estimate }
import ../../share/names { Name }
import ../../share/plan { Plan, Question, Title, Wording }

// Twelve Gulls answered this before numbers of yeses were kept.
fn old_survey(
  title: Title = "Check-in",
  team: Name = "Gulls",
  text: Wording = "Hurt?",
) -> ShownSurvey {
  ShownSurvey {
    id: "1",
    team_id: "gulls",
    team_name: team,
    teams: [team],
    is_joint: false,
    plan: Plan { title, questions: [Question { id: 0, text }], die: usual_die },
    stage: :closed(Outcome {
      closed_at: time.parse("2027-03-01T12:00:00Z") else never,
      estimates: [Estimate { low: 0, rate: 38, high: 75 }],
    }),
    answer_count: 12,
    asked_count: 12,
    is_coach: false,
    may_run: false,
    is_asked: true,
    has_answered: true,
    why_locked: none,
    guests: [],
  }
}

fn only_row(survey: ShownSurvey) -> Text { Text(as_csv([survey]).cut_text("\r\n").1 else never) }

test "a survey that closed before numbers of yeses were kept gets a row without one" {
  expect only_row(old_survey()) == "2027-03-01,Check-in,Gulls,Hurt?,12,12,,1,1,38,0,75\r\n"
}

test "a title, a team's name and a question are each made safe, and otherwise left alone" {
  for (text, cell) in [
    ("=1", "'=1"),
    ("+1", "'+1"),
    ("-1", "'-1"),
    ("@a", "'@a"),
    ("a=b; -c", "a=b; '-c"),
    ("a\t+b;;@c", "a\t'+b;;'@c"),
    ("a\r\n =b", "\"a\r\n '=b\""),
    (`a; " "-b`, `"a; "" ""'-b"`),
    ("é;=-1", "é;'=-1"),
    (" =a;'=b;c-d", " =a;'=b;c-d"),
    ("'a", "'a"),
    (" 007 ", " 007 "),
    ("a,b", `"a,b"`),
    (`a"b`, `"a""b"`),
    ("a\nb", "\"a\nb\""),
    ("a\rb", "\"a\rb\""),
    (`=a,"b"`, `"'=a,""b"""`),
  ] {
    expect only_row(old_survey(title: text, team: text, text: text))
      == "2027-03-01,{cell},{cell},{cell},12,12,,1,1,38,0,75\r\n"
  }
}

test "whatever is written, it reads back in its own cell" (
  title: Title,
  team: Name,
  text: Wording,
) {
  [_, row] = csv.rows(as_csv([old_survey(title: title, team: team, text: text)]), ',') else never
  expect row[4..].join(" ") == "12 12  1 1 38 0 75"
  for i, written in [title, team, text] { expect row[i + 1] == with_apostrophes(written) }
}

// A slow model, which looks back from each sign.
fn with_apostrophes(written: Str) -> Text {
  var cell = ""
  for c in written.chars {
    last = cell.bytes.last_where(byte => byte is not ' ' | '"')
    is_exposed = cell.is_empty() or last is some(';' | '\t' | '\r' | '\n')
    cell.add(if is_exposed and starts_like_a_formula("{c}") { "'{c}" } else { "{c}" })
  }

  cell
}

type Pick = Int where 0 <= it <= 13
type Picks = List<Pick> where it.size <= 12

// Random text would seldom have these side by side.
fn awkward(picks: Picks) -> Text {
  pieces = ["=", "+", "-", "@", ";", "\t", "\r", "\n", " ", `"`, ",", "'", "a", "é"]
  picks.map(pick => Text(pieces[pick])).join("") + "z"
}

test "wherever a spreadsheet splits the file, no cell starts like a formula" (
  title: Picks,
  host: Picks,
  guest: Picks,
  text: Picks,
) {
  var survey = old_survey(title: awkward(title), team: awkward(host), text: awkward(text))
  survey.teams.push(awkward(guest))
  file = as_csv([survey])
  for piece in unicode.split_where(file, c => c is ';' | '\t' | '\r' | '\n') {
    expect not starts_like_a_formula(piece.replace(" ", "").replace(`"`, ""))
  }

  [_, row] = csv.rows(file, ',') else never
  expect not row.any(cell => starts_like_a_formula(cell))
  expect row[2] == with_apostrophes("{awkward(host)}; {awkward(guest)}")
}

fn starts_like_a_formula(cell: Str) -> Bool {
  ["=", "+", "-", "@"].any(sign => cell.starts_with(sign))
}
