// These tests break each rule in `State.rules` on purpose. The mutations never do, so nothing else
// would notice if a rule were weakened or removed.

import ./club { plan_with }

// Kim coaches the Otters, who have a draft and an open survey. Ann is an athlete there, and Wes is
// waiting to be let in.
fn sample_state() -> State {
  var sample = State {}
  sample.teams.insert("otters", Team { name: "Otters", code: "1" })
  set_standing(edit sample, "kim", :coach)
  set_standing(edit sample, "ann", :athlete)
  set_standing(edit sample, "wes", :waiting)
  sample.surveys.insert("draft", new_survey(:draft))
  sample.surveys.insert("open", new_survey(:open))
  sample
}

fn new_survey(stage: Stage) -> Survey {
  Survey { team_id: "otters", plan: plan_with(["Hurt?"]), stage }
}

fn change(edit db: State, id: Str, make_edit: fn(edit Survey)) {
  expect db.surveys.update(id, survey => make_edit(edit survey))
}

fn set_standing(edit db: State, user_id: Str, standing: Standing, team_id: Str = "otters") {
  db.memberships.put((team_id, user_id), Membership { standing, email: "" })
}

// Returns the name of the rule that stops `user_id` from making this edit, or "" if none does.
fn broken_rule(user_id: Str, role: Int = 0, make_edit: fn(edit State)) -> Text {
  before = sample_state()
  var after = copy before, tx = saved_state.fake_tx(user_id, Moment.epoch(), role)
  make_edit(edit after)
  saved_state.run_rules(before, after, edit tx)
  if tx.broken_rule is some(rule) { "{rule.text()}" } else { "" }
}

test "only staff can set someone else's name" {
  rule = "only staff can set someone else's name"
  expect broken_rule("ann", db => db.names.put("ann", "Ann")) == ""
  expect broken_rule("kim", db => db.names.put("ann", "Ann")) == rule
  expect broken_rule("kim", Role.staff.rank(), db => db.names.put("ann", "Ann")) == ""
}

test "only its coaches change a team" {
  renamed = Team { name: "Seals", code: "2" }
  expect broken_rule("kim", db => db.teams.put("otters", renamed)) == ""
  expect broken_rule(each("ann", "wes", "mal"), db => db.teams.put("otters", renamed))
    == "only its coaches change a team"
}

test "only its coaches decide who is on a team" {
  rule = "only its coaches decide who is on a team"
  expect broken_rule("kim", db => set_standing(edit db, "wes", :athlete)) == ""
  expect broken_rule("mal", db => set_standing(edit db, "mal", :waiting)) == ""
  expect broken_rule("ann", db => db.memberships.remove(("otters", "ann"))) == ""
  expect broken_rule(each("ann", "wes"), db => set_standing(edit db, "wes", :athlete)) == rule
  expect broken_rule("ann", db => set_standing(edit db, "ann", :coach)) == rule
  expect broken_rule("wes", db => db.memberships.remove(("otters", "ann"))) == rule
}

test "a team always has a coach" {
  rule = "a team always has a coach"
  expect broken_rule("kim", db => db.memberships.remove(("otters", "kim"))) == rule
  expect broken_rule("kim", db => set_standing(edit db, "kim", :athlete)) == rule
  expect broken_rule("kim", db => db.teams.put("seals", Team { name: "Seals", code: "2" })) == rule
}

test "only a team's coaches run its surveys" {
  user = each("kim", "ann", "wes", "mal")
  rule = "only a team's coaches run its surveys"
  outcome = if user == "kim" { "" } else { rule }
  expect broken_rule(user, db => db.surveys.put("new", new_survey(:draft))) == outcome
  expect broken_rule(user, db => db.surveys.put("draft", new_survey(:open))) == outcome
  expect broken_rule(user, db => db.surveys.remove("draft")) == outcome
  expect broken_rule(user, db => change(edit db, "open", it => { it.plan.title = "X" })) == outcome
  expect broken_rule(user, db => change(edit db, "open", it => { it.team_id = "seals" })) == rule
}
