// A survey, or an invitation to one, as it's shown in a list.
import icons { Icon }
import locale
import ../../share/stage { Stage }
import ../../src/access { Invitation }
import ../../src/surveys { ShownSurvey }

pub view SurveyRow(survey: ShownSurvey, names_team: Bool = false) {
  <li class="card survey-row">
    <div>
      <h3><a href="/surveys/{survey.id}">{survey.plan.title}</a></h3>
      <p class="muted facts">
        if names_team or survey.is_joint { <span>{locale.list(survey.teams)}</span> }
        <span>{survey.plan.questions.size.with_noun("question", "questions")}</span>
        if survey.stage is not :draft { <span>"Answered by {turnout(survey)}"</span> }
        <Timing stage={survey.stage}/>
      </p>
    </div>
    <StageBadge survey={survey}/>
    <Icon name={icons.chevron_right}/>
  </li>
}

pub fn turnout(survey: ShownSurvey) -> Text {
  verb = if survey.asked_count == 1 { "was" } else { "were" }
  "{survey.answer_count} of the {survey.asked_count} who {verb} asked"
}

pub view StageBadge(survey: ShownSurvey) {
  match survey.stage {
    :draft => <span class="badge">"Draft"</span>
    :open(_) if survey.is_coach => <span class="badge success">"Open"</span>
    :open(_) if survey.has_answered => <span class="badge success">"Answered"</span>
    :open(_) if not survey.is_asked and survey.is_joint => <span class="badge">
      "Not on its list"
    </span>
    :open(_) if not survey.is_asked => <span class="badge">"Opened before you joined"</span>
    :open(_) => <span class="badge warning">"Needs your answer"</span>
    :closed(_) if survey.stage.result() is none => <span class="badge">"No estimate"</span>
    :closed(_) => <span class="badge primary">"Results"</span>
  }
}

pub view Timing(stage: Stage) {
  if stage is :open(some(deadline)) { <span>"Closes {locale.date_time(deadline)}"</span> }
  if stage is :closed(outcome) {
    <span>"Closed {locale.moment_date(outcome.closed_at)}"</span>
  }
}

pub view InvitationRows(listed: List<Invitation>) {
  <ul class="survey-rows">
    for invitation in listed key (invitation.survey_id, invitation.team.id) {
      Invitation { survey_id, team, offer, .. } = invitation
      <li class="card survey-row">
        <div>
          <h3><a href="/invitations/{team.id}/{survey_id}">{offer.plan.title}</a></h3>
          <p class="muted facts">
            <span>"Invitation from {offer.host.name} to {team.name}"</span>
            <span>{offer.plan.questions.size.with_noun("question", "questions")}</span>
          </p>
        </div>
        <InvitationBadge invitation={invitation}/>
        <Icon name={icons.chevron_right}/>
      </li>
    }
  </ul>
}

pub view InvitationBadge(invitation: Invitation) {
  if invitation.has_accepted {
    <span class="badge success">"Accepted"</span>
  } else {
    <span class="badge warning">"Needs your reply"</span>
  }
}
