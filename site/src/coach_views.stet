// What a coach sees of a survey that hasn't closed.
import calls
import icons { Icon }
import router
import widgets/dialog
import ../../share/plan { Plan }
import ../../src/surveys { ShownSurvey }
import ./die_views { DieLegend }

pub view CoachButtons(survey: ShownSurvey) {
  live decision = calls.deciding_on(survey.plan)

  fn delete() {
    question = "Delete “{survey.plan.title}”?"
    if await dialog.confirm(question, accept: "Delete", is_destructive: true) {
      await Server.surveys.delete(survey.id, @decision.seen)
      router.replace("/teams/{survey.team_id}")
    }
  }

  <div class="row">
    <button class="ghost" on.click={await delete()}><Icon name={icons.trash_2}/>"Delete"</button>
    <a class="button" href="/surveys/{survey.id}/edit"><Icon name={icons.pencil}/>"Edit"</a>
  </div>
}

pub view DraftView(survey: ShownSurvey) {
  live decision = calls.deciding_on(survey.plan)

  <div class="card stack">
    <hgroup>
      <h2>"Ready to ask?"</h2>
      <p>"Only coaches see a draft. Once it's open, you can edit it until the first answer."</p>
    </hgroup>
    <form class="row" on.submit={await Server.surveys.open(survey.id, @decision.seen)}>
      <button class="primary">"Open to athletes"</button>
    </form>
  </div>
  <PlanPreview plan={survey.plan}/>
}

pub view PlanPreview(plan: Plan) {
  <div class="card stack">
    <h2>"What athletes are asked"</h2>
    if not plan.note.is_blank() { <blockquote class="note">{plan.note}</blockquote> }
    <ol class="questions">
      for question in plan.questions { <li>{question.text}</li> }
    </ol>
    <DieLegend die={plan.die}/>
  </div>
}
