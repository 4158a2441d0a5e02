// What a person's first screen shows, from all their teams.
import server/backend { User }
import ./access { Invitation, Place }
import ./invitations
import ./state { State }
import ./surveys { ShownSurvey }
import ./teams { TeamDetails }

pub data Overview {
  invitations: List<Invitation> = [],
  open: List<ShownSurvey> = [],
  latest_results: List<ShownSurvey> = [],  // at most one for each team
  teams: List<TeamDetails> = [],
  requests: List<Place> = [],  // the teams that haven't let them in yet
}

export query overview(user: User, db: State) -> Overview {
  claim if succeeds {
    result.invitations.all(shown => access.is_own_invitation(db, user.id, shown))
      and result.open.all(survey => surveys.is_rightly_shown(db, user.id, survey))
      and result.latest_results.all(survey => surveys.is_rightly_shown(db, user.id, survey))
      and result.teams.all(team => teams.is_rightly_shown(db, user.id, team))
      and result.requests.all(
        place => access.is_own_place(db, user.id, place) and place.standing == :waiting
      )
  }

  var found = Overview {}
  for place in access.places(db, user) {
    if place.standing == :waiting {
      found.requests.push(place)
      continue
    }

    listed = surveys.list(user, db, place.team_id)
    found.teams.push(teams.details(user, db, place.team_id))
    found.invitations += invitations.list(user, db, place.team_id)

    // Someone who is on two of a joint survey's teams has it from each.
    seen = Set.of(found.open.map(survey => copy survey.id))
    found.open += listed.filter(survey => survey.stage is :open(_) and not seen.has(survey.id))
    with_results = listed.filter(survey => survey.stage.result() is not none)
    if with_results.max_by(survey => survey.stage.result()?.closed_at else never) is some(latest)
        and not found.latest_results.any(survey => survey.id == latest.id) {
      found.latest_results.push(latest)
    }
  }

  found
}
