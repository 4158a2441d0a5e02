// Making a survey's list, which is the athletes whom it asks.
part of state

// The list that a survey of these teams would get if it opened now.
pub fn State.new_list(self, survey: Survey) -> AskedList {
  // The rules and the code both call this, so only this claim would notice a mistake in it.
  claim every user_id: Text {
    result.names.get(user_id)
      == if @standing_in(survey, user_id) == :athlete { some(@name_of(user_id)) } else { none }
  }

  claim result.squads.size == if survey.is_joint() { survey.teams().size } else { 0 }
  claim every i, squad in result.squads { @is_squad_of(survey.teams()[i], squad) }

  teams = survey.teams()
  coaches = Set.of(@people_on_any(teams, :coach))
  asked = @people_on_any(teams, :athlete).filter(user_id => not coaches.has(user_id))
  AskedList {
    names: Map.of(asked, user_id => (copy user_id, @name_of(user_id))),
    squads: if survey.is_joint() { teams.map(id => @squad(id)) } else { [] },
  }
}

// Someone who is on several of the teams comes once for each.
fn State.people_on_any(self, team_ids: [Text], standing: Standing) -> List<Text> {
  require standing is not :waiting
  claim every user_id: Text {
    result.has(user_id) == any id in team_ids { @standing(id, user_id) == standing }
  }

  var found = List<Text>()
  for at, id in team_ids {
    invariant every user_id: Text {
      found.has(user_id) == any i in 0..at { @standing(team_ids[i], user_id) == standing }
    }

    found += @people_on(id, standing)
  }

  found
}

fn State.people_on(self, team_id: Str, standing: Standing) -> List<Text> {
  require standing is not :waiting  // Only coaches and athletes have an index.
  claim every user_id: Text {
    result.has(user_id) == (@standing(team_id, user_id) == standing)
  }

  keys = if standing is :coach {
    @memberships.all_with_key(it => it.coaches, team_id).keys()
  } else {
    @memberships.all_with_key(it => it.athletes, team_id).keys()
  }

  keys.map(key => copy key.1)
}

spec fn State.is_squad_of(self, team_id: Str, squad: Squad) -> Bool {
  @is_name_of_team(team_id, squad.name) and every user_id: Text {
    squad.athlete_ids.has(user_id) == (@standing(team_id, user_id) == :athlete)
  }
}

fn State.squad(self, team_id: Str) -> Squad {
  claim @is_squad_of(team_id, result)

  Squad { name: @team_name(team_id), athlete_ids: Set.of(@people_on(team_id, :athlete)) }
}
