// Where an invited team's coach reads a draft, and accepts or declines it.
import calls
import locale
import router
import widgets/dialog
import ../../src/access { Invitation }
import ../../src/invitations
import ./coach_views { PlanPreview }
import ./invitation_rows { InvitationBadge }
import ./layout { BackLink, Shell }

view InvitationScreen(team_id: Text, id: Text) at "/invitations/{team_id}/{id}" in Shell {
  live invitation = await Server.invitations.one(team_id, id)

  <title>{@invitation.offer.plan.title}</title>
  <BackLink href="/teams/{team_id}">{@invitation.team.name}</BackLink>
  <header>
    <hgroup>
      <h1>{@invitation.offer.plan.title}</h1>
      <p class="row"><InvitationBadge invitation={@invitation}/></p>
    </hgroup>
  </header>
  <Terms invitation={@invitation}/>
  <PlanPreview plan={@invitation.offer.plan} why_locked={none}/>
}

view Terms(invitation: Invitation) {
  live decision = calls.deciding_on(invitation.offer)
  live others = invitation.offer.others.map(team => copy team.name)

  fn decline() {
    detail = "Your team won't see this survey again, unless it's invited afresh."
    if await dialog.confirm(
      "Decline this survey?",
      detail: detail,
      accept: "Decline it",
      is_destructive: true,
    ) {
      await Server.invitations.decline(invitation.team.id, invitation.survey_id)
      router.replace("/teams/{invitation.team.id}")
    }
  }

  <div class="card stack terms">
    <hgroup>
      <h2>"An invitation from {invitation.offer.host.name}"</h2>
      <p>
        "They host this survey, so their coaches open and close it. There will be one result for "
        "everyone together."
      </p>
    </hgroup>
    <p class="others">
      if @others.is_empty() {
        "No other team is invited."
      } else {
        "Also invited: {locale.list(@others)}."
      }
    </p>
    <p class="alert warning">"Your athletes' names will be shown to every team that takes part."</p>
    <p class="alert warning">
      "If few from other teams answer, the result is in effect your team's own, and every team sees it."
    </p>
    <p class="muted">
      "You can decline until it opens, even after accepting. If the draft changes or another team is "
      "invited, you'll be asked again."
    </p>
    <div class="row">
      if not invitation.has_accepted {
        <button
          class="primary"
          on.click={
            await Server.invitations.accept(
              invitation.team.id, invitation.survey_id, @decision.seen,
            )
          }
        >
          "Accept"
        </button>
      }
      <button on.click={await decline()}>"Decline"</button>
    </div>
  </div>
}
