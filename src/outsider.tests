// What an outsider tries, in the scenes that use two_worlds to look for a leak.
import calls { Edit, Seen }
import server/scenarios { TestClient, checkpoint }
import ../share/plan { Plan }
import ./access { NamedTeam, Offer }
import ./account { mailed_code, signed_in }
import ./closing
import ./club { Club, answer }
import ./invitations
import ./people
import ./reset
import ./roster
import ./surveys { Opening }

// Sends the writes that two_worlds can't make up arguments for. It compares the replies, and then
// tries each call again with other values. `asked` is the outsider's guess at the survey's plan.
pub fn try_writes(outsider: TestClient, club: Club, id: Str, asked: Plan) {
  guess = Opening { plan: asked, athlete_count: 1, waiting_count: 1 }
  _ = outsider.post_call(answer(id, asked, asked.questions.map(_ => true)))
  _ = outsider.post_call(Server.closing.set_deadline(id, Edit.of(none, none)))
  _ = outsider.post_call(Server.surveys.create(club.id, asked))
  _ = outsider.post_call(Server.surveys.update(id, Edit.of(asked, asked)))
  _ = outsider.post_call(Server.surveys.open(id, Seen.of(guess)))
  _ = outsider.post_call(Server.surveys.delete(id, Seen.of(asked)))
  offer = Offer { plan: asked, host: NamedTeam { id: club.id, name: "Otters" }, others: [] }
  _ = outsider.post_call(Server.invitations.accept(club.id, id, Seen.of(offer)))
  _ = outsider.post_call(Server.invitations.one(club.id, id))
  draft = club.add_draft(asked)
  guest = club.start_another("Guests")
  _ = outsider.post_call(Server.invitations.send(draft, guest.code()))
  _ = outsider.post_call(Server.invitations.drop(draft, guest.id))
  _ = outsider.post_call(Server.surveys.ask_again(id))
  coach = club.coach.send(Server.roster.list(club.id)).first_where(it => it.is_me) else never
  _ = outsider.post_call(Server.people.withdraw(coach.id))

  // This takes a real code, so it's sent for someone who has just been invited.
  since = checkpoint()
  signed_in("admin").send(Server.people.invite("New", "new{since.at}@example.com", :member))
  outsider.send(Server.reset.set_password(mailed_code("new{since.at}", since), "a-password"))
}
