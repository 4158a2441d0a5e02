// Invitations to joint surveys, as they're shown in a list.
import ../../src/access { Invitation }
import ./link_row { LinkRow }

pub view InvitationRows(listed: List<Invitation>) {
  <ul class="survey-rows">
    for invitation in listed key (invitation.survey_id, invitation.team.id) {
      Invitation { survey_id, team, offer, .. } = invitation
      <LinkRow href="/invitations/{team.id}/{survey_id}" title={offer.plan.title}>
        view facts() {
          <span>"Invitation from {offer.host.name} to {team.name}"</span>
          <span>{offer.plan.questions.size.with_noun("question", "questions")}</span>
        }
        view badge() { <InvitationBadge invitation={invitation}/> }
      </LinkRow>
    }
  </ul>
}

pub view InvitationBadge(invitation: Invitation) {
  if invitation.has_accepted {
    <span class="badge success">"Accepted"</span>
  } else {
    <span class="badge warning">"Needs your reply"</span>
  }
}
