// These tests break each rule in `State.rules` on purpose. The mutations never do, so nothing else
// would notice if a rule were weakened or removed.

import server/backend
import ../share/die { Die, Odds }
import ../share/estimate { estimate }
import ../share/stage { Outcome }
import ./access { Listed }
import ./club { plan_with }
import ./counting
import ./surveys

// Kim coaches the Otters. Ann and Bo are athletes there, and Wes is waiting to be let in. Lee
// coaches the Seals, and Pat the Pikes. Tom and Bo coach the Terns, whose athlete is Tia.
//
// The Otters host these surveys. Once open, each asks Ann and Bo, unless it says otherwise here.
// - "draft" hasn't been opened.
// - "open" has no answers.
// - "answered" has Bo's answer.
// - "closed" has closed with no answers.
// - "due" is still open, though its closing time has come.
// - "full" has twelve answers to two questions, with four yeses and eight.
// - "early" opened before Bo joined, so it only asks Ann.
// - "inviting" is a draft. The Seals haven't replied, the Terns have accepted, and the Pikes have
//   declined.
// - "joint" is open to the Terns too. It also asks Tia, and opened before Bo coached them.
fn sample_state() -> State {
  var sample = State {}
  sample.teams.insert("otters", Team { name: "Otters", code: "1" })
  set_standing(edit sample, "kim", :coach)
  set_standing(edit sample, "ann", :athlete)
  set_standing(edit sample, "bo", :athlete)
  set_standing(edit sample, "wes", :waiting)
  for id in ["kim", "ann", "bo", "wes", "tia"] { sample.names.insert(id, id.upper_ascii()) }
  sample.surveys.insert("draft", new_survey(:draft))
  sample.surveys.insert("open", new_survey(:open(none)))
  sample.surveys.insert("answered", new_survey(:open(none)))
  sample.surveys.insert("closed", new_survey(closed_with([])))
  sample.surveys.insert("due", new_survey(:open(Moment.epoch())))
  force_answer(edit sample, "answered", "bo")
  two_questions = plan_with(["Hurt?", "Tired?"])
  sample.surveys.insert("full", Survey { ..new_survey(:open(none)), plan: two_questions })
  for i in 0..12 {
    force_answer(edit sample, "full", "former{i}", answers: [i < 4, i < 8])
  }

  for id in ["open", "answered", "closed", "due", "full"] {
    sample.lists.insert(id, list_of(["ann", "bo"]))
  }

  sample.surveys.insert("early", new_survey(:open(none)))
  sample.lists.insert("early", list_of(["ann"]))
  for (team_id, coach) in [("seals", "lee"), ("terns", "tom"), ("pikes", "pat")] {
    sample.teams.insert(team_id, Team { name: team_id.upper_ascii(), code: team_id })
    set_standing(edit sample, coach, :coach, team_id: team_id)
  }

  sample.surveys.insert("inviting", new_survey(:draft))
  respond(edit sample, "seals", :invited)
  respond(edit sample, "terns", :accepted)
  respond(edit sample, "pikes", :declined)
  set_standing(edit sample, "tia", :athlete, team_id: "terns")
  set_standing(edit sample, "bo", :coach, team_id: "terns")
  sample.surveys.insert("joint", Survey { ..new_survey(:open(none)), partners: ["terns"] })
  sample.lists.insert("joint", list_of(["ann", "bo", "tia"]))
  sample
}

// With none, this takes the invitation away.
fn respond(edit db: State, team_id: Str, response: Response?) {
  change(edit db, "inviting", survey => {
    survey.invitations.swap_remove(team_id)
    if response is some(given) { survey.invitations[team_id] = given }
  })
}

fn list_of(user_ids: [Str]) -> AskedList {
  AskedList { names: Map.of(user_ids, id => (Text(id), id.upper_ascii())) }
}

fn open_draft(edit db: State, list: AskedList) {
  db.surveys.put("draft", new_survey(:open(none)))
  db.lists.put("draft", list)
}

fn closed_with(estimates: [Estimate], said_yes: [HeadCount?] = []) -> Stage {
  :closed(Outcome { closed_at: Moment.epoch(), estimates, said_yes })
}

// Records an answer without any of the mutation's checks.
fn force_answer(edit db: State, id: Str, user_id: Str, answers: [Bool] = [true]) {
  db.receipts.put((id, user_id), Receipt {})
  change(edit db, id, survey => { survey.answer_count += 1 })
  counting.add_to_tally(edit db, id, answers)
}

fn new_survey(stage: Stage) -> Survey {
  Survey { team_id: "otters", plan: plan_with(["Hurt?"]), stage }
}

fn change(edit db: State, id: Str, make_edit: fn(edit Survey)) {
  expect db.surveys.update(id, survey => make_edit(edit survey))
}

fn set_standing(edit db: State, user_id: Str, standing: Standing, team_id: Str = "otters") {
  db.memberships.put((team_id, user_id), Membership { standing, email: "" })
}

// Returns the name of the rule that stops `user_id` from making this edit, or "" if none does.
fn broken_rule(user_id: Str, role: Int = 0, make_edit: fn(edit State)) -> Text {
  broken_rule_from(sample_state(), user_id, role, make_edit)
}

fn broken_rule_from(before: State, user_id: Str, role: Int = 0, make_edit: fn(edit State)) -> Text {
  var after = copy before, tx = saved_state.fake_tx(user_id, Moment.epoch(), role)
  make_edit(edit after)
  saved_state.run_rules(before, after, edit tx)
  if tx.broken_rule is some(rule) { "{rule.text()}" } else { "" }
}

test "only staff can set someone else's name" {
  rule = "only staff can set someone else's name"
  expect broken_rule("ann", db => db.names.put("ann", "Ann")) == ""
  expect broken_rule("kim", db => db.names.put("ann", "Ann")) == rule
  expect broken_rule("kim", Role.staff.rank(), db => db.names.put("ann", "Ann")) == ""
}

test "nobody makes more than 100 teams and surveys in a day" {
  day = time.date(Moment.epoch())
  expect broken_rule("kim", db => db.usage.put("kim", Usage { day, count: 100 })) == ""
  expect broken_rule("kim", db => db.usage.put("kim", Usage { day, count: 101 }))
    == "You can start 100 teams and surveys a day. Please try again tomorrow."
}

test "only its coaches change a team" {
  renamed = Team { name: "Seals", code: "2" }
  expect broken_rule("kim", db => db.teams.put("otters", renamed)) == ""
  expect broken_rule(each("ann", "wes", "mal"), db => db.teams.put("otters", renamed))
    == "only its coaches change a team"
}

test "only its coaches decide who is on a team" {
  rule = "only its coaches decide who is on a team"
  expect broken_rule("kim", db => set_standing(edit db, "wes", :athlete)) == ""
  expect broken_rule("mal", db => set_standing(edit db, "mal", :waiting)) == ""
  expect broken_rule("ann", db => db.memberships.remove(("otters", "ann"))) == ""
  expect broken_rule(each("ann", "wes"), db => set_standing(edit db, "wes", :athlete)) == rule
  expect broken_rule("ann", db => set_standing(edit db, "ann", :coach)) == rule
  expect broken_rule("wes", db => db.memberships.remove(("otters", "ann"))) == rule
}

test "a team always has a coach" {
  rule = "a team always has a coach"
  expect broken_rule("kim", db => db.memberships.remove(("otters", "kim"))) == rule
  expect broken_rule("kim", db => set_standing(edit db, "kim", :athlete)) == rule
  expect broken_rule("kim", db => db.teams.put("eels", Team { name: "Eels", code: "2" })) == rule
}

test "only a team's coaches run its surveys" {
  user = each("kim", "ann", "wes", "mal")
  rule = "only a team's coaches run its surveys"
  expected = if user == "kim" { "" } else { rule }
  expect broken_rule(user, db => db.surveys.put("new", new_survey(:draft))) == expected
  expect broken_rule(user, db => open_draft(edit db, list_of(["ann", "bo"]))) == expected
  expect broken_rule(user, db => db.surveys.remove("draft")) == expected
  expect broken_rule(user, db => change(edit db, "open", it => { it.plan.title = "X" })) == expected
  expect broken_rule(user, db => change(edit db, "open", it => { it.team_id = "seals" })) == rule
}

test "without a coach, a survey only closes once it's due" {
  rule = "only a team's coaches run its surveys"
  expect broken_rule("", db => counting.publish(edit db, "due", Moment.epoch())) == ""
  expect broken_rule("", db => counting.publish(edit db, "open", Moment.epoch())) == rule
  expect broken_rule("ann", db => db.surveys.put("due", new_survey(:open(none)))) == rule
}

test "each athlete answers once, while the survey is open" {
  rule = "each athlete answers once, while the survey is open"
  expect broken_rule("ann", db => force_answer(edit db, each("open", "answered"), "ann")) == ""
  expect broken_rule("ann", db => force_answer(edit db, each("draft", "closed", "due"), "ann"))
    == rule
  expect broken_rule("ann", db => force_answer(edit db, "open", "bo")) == rule
  expect broken_rule("bo", db => db.receipts.remove(("answered", "bo"))) == rule
  for user in ["kim", "wes", "mal"] {
    expect broken_rule(user, db => force_answer(edit db, "open", user)) == rule
  }
}

test "a survey's list is its teams' athletes when it opens" {
  rule = "a survey's list is its teams' athletes when it opens"
  expect broken_rule("kim", db => open_draft(edit db, list_of(["bo", "ann"]))) == ""
  for wrong in [list_of(["ann"]), list_of(["ann", "bo", each("wes", "kim", "mal")])] {
    expect broken_rule("kim", db => open_draft(edit db, wrong)) == rule
  }

  var misnamed = list_of(["ann", "bo"])
  misnamed.names["bo"] = "Cy"
  expect broken_rule("kim", db => open_draft(edit db, misnamed)) == rule
  expect broken_rule("kim", db => db.surveys.put(each("draft", "new"), new_survey(:open(none))))
    == rule
  expect broken_rule("kim", db => db.surveys.remove("open")) == rule
}

test "a survey's list never changes, and only goes when the survey does" {
  rule = "a survey's list never changes, and only goes when the survey does"
  id = each("early", "open", "answered", "closed", "draft")
  for other in [list_of(["bo"]), list_of(["ann", "bo", "wes"])] {
    expect broken_rule("kim", db => db.lists.put(id, other)) == rule
  }

  expect broken_rule("kim", db => db.lists.put("early", list_of(["ann", "bo"]))) == rule
  expect broken_rule("kim", db => db.lists.remove("open")) == rule
  expect broken_rule("kim", db => {
    db.surveys.remove("open")
    db.lists.remove("open")
  }) == ""
}

// No route changes a name yet, so this edits the State.
test "a list keeps the names that its athletes had when it opened" {
  var db = sample_state()
  db.names.put("bo", "Al")
  expect surveys.asked_names(backend.fake_user("ann"), db, "open")
    == [Listed { name: "ANN" }, Listed { name: "BO" }]
}

test "only those on a survey's list answer it" {
  expect broken_rule("ann", db => force_answer(edit db, "early", "ann")) == ""
  expect broken_rule("bo", db => force_answer(edit db, "early", "bo"))
    == "only those on a survey's list answer it"
}

test "each answer is counted once, and nothing else is" {
  rule = "each answer is counted once, and nothing else is"
  expect broken_rule("bo", db => force_answer(edit db, "answered", "bo")) == rule
  expect broken_rule("ann", db => db.receipts.put(("open", "ann"), Receipt {})) == rule
  expect broken_rule("kim", db => change(edit db, "open", it => { it.answer_count = 10 })) == rule
  expect broken_rule("kim", db => counting.add_to_tally(edit db, "answered", [true])) == rule
  expect broken_rule("kim", db => db.tallies.remove("answered")) == rule
  expect broken_rule("kim", db => db.surveys.remove("answered")) == rule
  expect broken_rule("ann", db => {
    for _ in 0..2 { force_answer(edit db, "open", "ann") }
  }) == rule
}

test "the odds and the questions can't change after the first answer" {
  reversed_die = Die { faces: [:no, :truth, :truth, :truth, :truth, :yes] }
  other = each(plan_with(["Tired?"]), plan_with(["Hurt?"], die: reversed_die))
  expect broken_rule("kim", db => change(edit db, "open", it => { it.plan = other })) == ""
  expect broken_rule("kim", db => change(edit db, "answered", it => { it.plan = other }))
    == "the odds and the questions can't change after the first answer"
}

test "a closed survey never reopens or changes" {
  rule = "a closed survey never reopens or changes"
  expect broken_rule("kim", db => db.surveys.put("closed", new_survey(each(:open(none), :draft))))
    == rule
  expect broken_rule("kim", db => change(edit db, "closed", it => { it.plan.title = "X" })) == rule
}

test "closing gives estimates to twelve or more, and deletes the totals" {
  rule = "closing gives estimates to twelve or more, and deletes the totals"
  expect broken_rule("kim", db => counting.publish(edit db, "answered", Moment.epoch())) == ""
  expect broken_rule("kim", db => change(edit db, "answered", it => { it.stage = closed_with([]) }))
    == rule

  estimated = closed_with([Estimate { low: 0, rate: 50, high: 100 }])
  expect broken_rule("kim", db => db.surveys.put("open", new_survey(estimated))) == rule
}

test "a survey that has answers never goes back to a draft" {
  expect broken_rule("kim", db => change(edit db, "open", it => { it.stage = :draft })) == ""
  expect broken_rule("kim", db => change(edit db, "answered", it => { it.stage = :draft }))
    == "a survey that has answers never goes back to a draft"
}

test "a closing time that has passed can't be moved" {
  stage: Stage = each(:open(none), :open(Moment.epoch() + 1h), :draft)
  expect broken_rule("kim", db => change(edit db, "open", it => { it.stage = stage })) == ""
  expect broken_rule("kim", db => change(edit db, "due", it => { it.stage = stage }))
    == "a closing time that has passed can't be moved"
}

test "a team that has surveys isn't deleted" {
  expect broken_rule("kim", db => db.teams.remove("otters"))
    == "a team that has surveys isn't deleted"
}

test "a team's invitations go when it does" {
  expect broken_rule("lee", db => db.teams.remove("seals"))
    == "a team's invitations go when it does"
  expect broken_rule("lee", db => {
    db.teams.remove("seals")
    respond(edit db, "seals", none)
  }) == ""
}

test "an invited team's coach changes nothing but its own invitation" {
  rule = "only a team's coaches run its surveys"
  expect broken_rule("lee", db => respond(edit db, "terns", none)) == rule
  expect broken_rule("lee", db => respond(edit db, "eels", :invited)) == rule
  expect broken_rule("lee", db => change(edit db, "inviting", it => { it.plan.title = "X" }))
    == rule
  expect broken_rule("lee", db => db.surveys.remove("inviting")) == rule
}

test "only a team's coaches accept for it, and only the draft as it stands" {
  rule = "only a team's coaches accept for it, and only the draft as it stands"
  response = each(Response.accepted, :declined)
  expect broken_rule("lee", db => respond(edit db, "seals", response)) == ""
  expect broken_rule("kim", db => respond(edit db, each("seals", "eels"), response)) == rule
  expect broken_rule("kim", db => db.surveys.put("new", db.surveys.get("inviting") else never))
    == rule
  expect broken_rule("kim", db => respond(edit db, "pikes", :invited)) == rule
  expect broken_rule("pat", db => respond(edit db, "pikes", :accepted)) == rule

  takes_back = each(true, false)
  expect broken_rule("kim", db => change(edit db, "inviting", survey => {
    if takes_back { survey.take_back_acceptances() }
    if each(true, false) { survey.plan.note = "X" } else { survey.invitations["eels"] = :invited }
  })) == if takes_back { "" } else { rule }
}

// Returns the rule that stops Kim from publishing estimates from these figures for "full".
fn rule_against_publishing(odds: Odds, size: HeadCount, yes_counts: [HeadCount]) -> Text {
  estimates = yes_counts.filter_map(yes_count => estimate(odds, size, yes_count))
  stage = closed_with(estimates, said_yes: [4, 8])
  broken_rule("kim", db => {
    change(edit db, "full", it => { it.stage = stage })
    db.tallies.remove("full")
  })
}

test "each estimate comes from its question's total and the survey's die" {
  rule = "each estimate comes from its question's total and the survey's die"
  odds = Odds { yes: 1, no: 1, truth: 4 }
  expect broken_rule("kim", db => counting.publish(edit db, "full", Moment.epoch())) == ""
  expect rule_against_publishing(odds, 12, [4, 8]) == ""
  expect rule_against_publishing(odds, 12, each([8, 4], [4, 4], [4, 9])) == rule
  expect rule_against_publishing(odds, 13, [4, 8]) == rule
  expect rule_against_publishing(Odds { yes: 2, no: 1, truth: 3 }, 12, [4, 8]) == rule
  expect rule_against_publishing(odds, 12, [])
    == "closing gives estimates to twelve or more, and deletes the totals"
}

// Returns the rule that stops Kim from closing a survey of twelve, of whom `yeses` said yes, and
// keeping `said_yes`.
fn rule_against_keeping(yeses: HeadCount, said_yes: [HeadCount?]) -> Text {
  var before = sample_state()
  for i in 0..12 {
    force_answer(edit before, "open", "former{i}", answers: [i < yeses])
  }

  found = estimate(Odds { yes: 1, no: 1, truth: 4 }, 12, yeses) else never
  broken_rule_from(before, "kim", db => {
    change(edit db, "open", it => { it.stage = closed_with([found], said_yes: said_yes) })
    db.tallies.remove("open")
  })
}

test "closing keeps each number of yeses exactly, unless it would give answers away" {
  rule = "closing keeps each number of yeses exactly, unless it would give answers away"
  for yeses in [3, 9] {
    expect rule_against_keeping(yeses, [yeses]) == ""
    expect rule_against_keeping(yeses, [yeses + 1]) == rule
    expect rule_against_keeping(yeses, [none]) == rule and rule_against_keeping(yeses, []) == rule
  }

  for yeses in [0, 1, 2, 10, 11, 12] {
    expect rule_against_keeping(yeses, [none]) == ""
    expect rule_against_keeping(yeses, [yeses]) == rule
  }

  expect broken_rule("kim", db => change(edit db, "open", it => {
    it.stage = closed_with([], said_yes: [none])
  })) == rule
}

// Returns the rule that stops Ann's answer from leaving "full" with these totals.
fn rule_against_totals(yes_counts: [HeadCount]) -> Text {
  broken_rule("ann", db => {
    force_answer(edit db, "full", "ann", answers: [false, false])
    db.tallies.put("full", Private("full", Tally { yes_counts }))
  })
}

test "an answer adds one or nothing to each total" {
  expect rule_against_totals([each(4, 5), each(8, 9)]) == ""
  expect rule_against_totals(each([6, 8], [4, 10], [3, 8], [1, 0]))
    == "an answer adds one or nothing to each total"
}

// Opens the draft that the Terns have accepted, without any of the mutation's checks.
fn open_with(edit db: State, partners: List<Text>, title: Text = "Check-in") {
  joint = Survey { ..new_survey(:open(none)), plan: plan_with(["Hurt?"], title: title), partners }
  db.surveys.put("inviting", joint)
  db.lists.put("inviting", db.new_list(joint))
}

test "a survey opens to the teams that accepted it, and neither they nor it then change" {
  rule = "a survey opens to the teams that accepted it, and neither they nor it then change"
  expect broken_rule("kim", db => open_with(edit db, ["terns"])) == ""
  expect broken_rule("kim", db => open_with(edit db, ["terns"], title: "X")) == rule
  expect broken_rule(
    "kim",
    db => open_with(edit db, each([], ["terns", "seals"], ["terns", "pikes"])),
  ) == rule
  expect broken_rule("kim", db => change(edit db, "joint", it => { it.plan.title = "X" })) == rule
  expect broken_rule("kim", db => change(edit db, each("open", "joint"), it => {
    it.partners = ["pikes"]
  })) == rule

  expect broken_rule("kim", db => db.surveys.put("joint", new_survey(each(:draft, :open(none)))))
    == rule
  expect broken_rule("kim", db => db.surveys.put("new", db.surveys.get("joint") else never)) == rule
}

test "a joint survey doesn't open to just one team's athletes" {
  // Bo is an Otter too, but he coaches the Terns, so he wouldn't be asked.
  (otters, terns, is_refused): (List<Text>, List<Text>, Bool) = each(
    (["ann"], ["tia"], false),
    ([], [], false),
    (["ann"], [], true),
    ([], ["tia"], true),
    (["ann"], ["ann", "tia"], true),
  )
  var before = sample_state()
  for (team_id, athletes) in [("otters", otters), ("terns", terns)] {
    for id in ["ann", "tia"] { before.memberships.remove((team_id, id)) }
    for id in athletes { set_standing(edit before, id, :athlete, team_id: team_id) }
  }

  expect broken_rule_from(before, "kim", db => open_with(edit db, ["terns"]))
    == if is_refused { "a joint survey doesn't open to just one team's athletes" } else { "" }
}

test "the rules for a survey cover each of its teams" {
  expect broken_rule("tia", db => force_answer(edit db, "joint", "tia")) == ""
  expect broken_rule("bo", db => force_answer(edit db, "joint", "bo"))
    == "each athlete answers once, while the survey is open"
  expect broken_rule("tom", db => counting.publish(edit db, "joint", Moment.epoch()))
    == "only a team's coaches run its surveys"
  expect broken_rule("tom", db => db.teams.remove("terns"))
    == "a team that has surveys isn't deleted"
  for wrong in [list_of(["ann"]), list_of(["ann", "bo", "tia"])] {
    expect broken_rule("kim", db => {
      open_with(edit db, ["terns"])
      db.lists.put("inviting", wrong)
    }) == "a survey's list is its teams' athletes when it opens"
  }
}
