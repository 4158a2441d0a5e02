// The replies that show a draft's host its guests, and a guest its invitation.
part of access

import ../../share/plan { Plan }
import ../state { Response }

// All that a team sees of another. Two teams can have the same name.
pub data NamedTeam { key id: Text, name: Name }

pub spec fn is_rightly_named(db: State, team: NamedTeam) -> Bool {
  db.is_name_of_team(team.id, team.name)
}

fn named(db: State, id: Str) -> NamedTeam { NamedTeam { id, name: db.team_name(id) } }

// ## For the host

pub data Guest { team: NamedTeam, response: Response }

// These are just the draft's invitations, as they're saved.
pub spec fn are_guests_of(db: State, saved: Survey, guests: [Guest]) -> Bool {
  (every guest in guests {
    saved.invitations.get(guest.team.id) == guest.response and is_rightly_named(db, guest.team)
  })
    and every id, _ in saved.invitations {
      any guest in guests { guest.team.id == id }
    }
}

// The teams that are invited to a draft, which only its host's coaches are told.
pub fn guests(db: State, viewer: Viewer, survey: Survey) -> List<Guest> {
  claim if viewer.is_coach and viewer.team_id == survey.team_id {
    are_guests_of(db, survey, result)
  } else {
    result.is_empty()
  }

  if not may_see_guests(viewer, survey) { return [] }
  survey.invitations.map((id, response) => Guest { team: named(db, id), response })
}

// ## For a guest

// What a team is asked to accept. It doesn't say how the others have replied.
pub data Offer { plan: Plan, host: NamedTeam, others: List<NamedTeam> }

pub data Invitation { survey_id: Text, team: NamedTeam, has_accepted: Bool, offer: Offer }

// It has the draft's plan and its host, and every team but this one that could take part.
pub spec fn is_offer_of(db: State, saved: Survey, team_id: Str, offer: Offer) -> Bool {
  offer.plan == saved.plan
    and offer.host.id == saved.team_id
    and is_rightly_named(db, offer.host)
    and (every other in offer.others {
      saved.invitations.has(other.id) and is_rightly_named(db, other)
    })
    and every id, _ in saved.invitations {
      id == team_id or any other in offer.others { other.id == id }
    }
}

// The user coaches a team that's invited to this draft and hasn't declined.
pub spec fn is_own_invitation(db: State, user_id: Str, shown: Invitation) -> Bool {
  db.standing(shown.team.id, user_id) == :coach
    and db.surveys.row(shown.survey_id) is some(saved)
    and saved.stage is :draft
    and saved.invitations.get(shown.team.id)
      == if shown.has_accepted { Response.accepted } else { Response.invited }
    and is_offer_of(db, saved, shown.team.id, shown.offer)
}

pub fn invitation(db: State, viewer: Viewer, id: Str) -> Invitation {
  as_invitation(db, viewer, id, draft_to_reply_to(db, viewer, id))
}

// Newest first. An athlete has none.
pub fn invitations(db: State, viewer: Viewer) -> List<Invitation> {
  if not viewer.is_coach { return [] }
  drafts = db.surveys.all_with_key(it => it.invited, viewer.team_id).reversed().to_list()
  drafts.filter_map(((id, survey)) => {
    if may_see_invitation(viewer, survey) { as_invitation(db, viewer, id, survey) } else { none }
  })
}

fn as_invitation(db: State, viewer: Viewer, survey_id: Str, survey: Survey) -> Invitation {
  claim result.survey_id == survey_id and result.team.id == viewer.team_id
  claim result.has_accepted == (survey.invitations.get(viewer.team_id) == :accepted)
  claim is_offer_of(db, survey, viewer.team_id, result.offer)

  others = survey.invitations.keys().filter(id => id != viewer.team_id)
  Invitation {
    survey_id,
    team: named(db, viewer.team_id),
    has_accepted: survey.invitations.get(viewer.team_id) == :accepted,
    offer: Offer {
      plan: survey.plan,
      host: named(db, survey.team_id),
      others: others.map(id => named(db, id)),
    },
  }
}
