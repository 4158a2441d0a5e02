// Proves that secrets make no difference to what the server sends or saves. Each pub function does
// something twice, with only a secret changed. Nothing calls them, and `stet prove` proves them.
import calls { Seen }
import server/backend { Tx, User }
import server/private_rows { Private }
import ../share/plan { Plan }
import ./access
import ./answers { Answer }
import ./history
import ./invitations
import ./roster
import ./state { Receipt, State }
import ./surveys
import ./tally { Tally }
import ./teams

// Whatever an athlete answers, they get the same reply, and only the totals differ afterward.
pub fn answers_only_reach_the_totals(
  user: User,
  edit db: State,
  edit tx: Tx,
  id: Text,
  seen: Seen<Plan>,
  first: List<Answer>,
  second: List<Answer>,
) -> ProofOnly<Bool> fails nothing {
  claim result

  if first.size != second.size { return proof_only(true) }
  var other_db = copy db, other_tx = copy tx
  reply = reply_to(() => answers.send(user, edit db, edit tx, id, seen, first))

  // allow(lost-edit): the copies are only there to be compared.
  other_reply = reply_to(() => answers.send(user, edit other_db, edit other_tx, id, seen, second))
  db.tallies = copy other_db.tallies
  proof_only(identical(reply, other_reply) and identical(db, other_db) and identical(tx, other_tx))
}

// Other totals for a survey, and whether one athlete has answered it.
pub data Secrets { survey_id: Text, totals: Private<Tally>?, athlete_id: Text, has_answered: Bool }

// No query's reply depends on a survey's totals, or on who else has answered, and so on which teams
// they're on. Add a line for each new query. `home.overview` is made from `access.places`,
// `invitations.list`, `surveys.list` and `teams.details`.
pub fn queries_keep_secrets(
  user: User,
  db: State,
  id: Text,
  team_id: Text,
  secrets: Secrets,
  query_number: Int,
) -> ProofOnly<Bool> fails nothing {
  claim result

  if secrets.athlete_id == user.id { return proof_only(true) }
  other = with_secrets(db, secrets)

  // The claim is for every number. Taking the queries one at a time keeps each proof small.
  match query_number {
    0 => agree(db, other, it => access.places(it, user))
    1 => agree(db, other, it => history.earlier(user, it, id))
    2 => agree(db, other, it => invitations.list(user, it, id))
    3 => agree(db, other, it => invitations.one(user, it, team_id, id))
    4 => agree(db, other, it => roster.invitation(user, it, id))
    5 => agree(db, other, it => roster.list(user, it, id))
    6 => agree(db, other, it => surveys.asked_names(user, it, id))
    7 => agree(db, other, it => surveys.list(user, it, id))
    8 => agree(db, other, it => surveys.one(user, it, id))
    9 => agree(db, other, it => surveys.opening(user, it, id))
    else => agree(db, other, it => teams.details(user, it, id))
  }
}

fn with_secrets(db: State, secrets: Secrets) -> State {
  Secrets { survey_id, totals, athlete_id, has_answered } = secrets
  var other = copy db
  other.tallies.remove(survey_id)
  if totals is some(saved) { other.tallies.put(survey_id, saved) }
  other.receipts.remove((survey_id, athlete_id))
  if has_answered { other.receipts.put((survey_id, athlete_id), Receipt {}) }
  other
}

fn agree<T, E>(db: State, other: State, ask: fn(State) -> T fails E) -> ProofOnly<Bool> {
  (reply, other_reply) = (reply_to(() => ask(db)), reply_to(() => ask(other)))
  proof_only(identical(reply, other_reply))
}

// A refusal could give a secret away too, so it's caught and compared.
type Reply<T, E> = given(T) | refused(E)

fn reply_to<T, E>(call: fn() -> T fails E) -> Reply<T, E> {
  :given(call() catch refusal { return :refused(refusal) })
}
