// A survey, or an invitation to one, as it's shown in a list.
import icons { Icon }
import locale
import ../../src/access { Invitation }
import ../../src/surveys { ShownSurvey }
import ./survey_status { StageBadge, Timing, turnout }

pub view SurveyRow(survey: ShownSurvey, names_team: Bool = false) {
  <li class="card survey-row">
    <div>
      <h3><a href="/surveys/{survey.id}">{survey.plan.title}</a></h3>
      <p class="muted facts">
        if names_team or survey.is_joint { <span>{locale.list(survey.teams)}</span> }
        <span>{survey.plan.questions.size.with_noun("question", "questions")}</span>
        if survey.stage is not :draft { <span>"Answered by {turnout(survey)}"</span> }
        <Timing stage={survey.stage}/>
      </p>
    </div>
    <StageBadge survey={survey}/>
    <Icon name={icons.chevron_right}/>
  </li>
}

pub view InvitationRows(listed: List<Invitation>) {
  <ul class="survey-rows">
    for invitation in listed key (invitation.survey_id, invitation.team.id) {
      Invitation { survey_id, team, offer, .. } = invitation
      <li class="card survey-row">
        <div>
          <h3><a href="/invitations/{team.id}/{survey_id}">{offer.plan.title}</a></h3>
          <p class="muted facts">
            <span>"Invitation from {offer.host.name} to {team.name}"</span>
            <span>{offer.plan.questions.size.with_noun("question", "questions")}</span>
          </p>
        </div>
        <InvitationBadge invitation={invitation}/>
        <Icon name={icons.chevron_right}/>
      </li>
    }
  </ul>
}

pub view InvitationBadge(invitation: Invitation) {
  if invitation.has_accepted {
    <span class="badge success">"Accepted"</span>
  } else {
    <span class="badge warning">"Needs your reply"</span>
  }
}
