// The screens where a coach writes a survey, or changes one.
import editing { Draft }
import form_state
import router
import ../../share/die { usual_die }
import ../../share/estimate { HeadCount }
import ../../share/plan { Plan }
import ../../src/surveys
import ../../src/teams
import ./die_designer { DieDesigner }
import ./guest_list { TakeBackWarning, may_take_back }
import ./layout { BackLink, Field, Shell }
import ./question_editor { QuestionEditor }

view NewSurvey(team_id: Text) at "/new-survey/{team_id}" in Shell {
  live team = await Server.teams.details(team_id)
  var draft = Draft<Plan>.blank().preset((edit new) => {
    new.die.set(usual_die)
    new.questions.add().id.set(0)
  })

  <title>"New survey"</title>
  <BackLink href="/teams/{team_id}">{@team.name}</BackLink>
  <header><h1>"New survey"</h1></header>
  if not @team.is_coach {
    <p class="alert">"Only the team's coaches can write a survey."</p>
    return
  }
  <form
    id="plan"
    edits={edit @draft}
    key={team_id}
    on.submit={
      id = await Server.surveys.create(team_id, form)
      router.push("/surveys/{id}")
    }
  >
    <PlanFields plan={edit @draft} athlete_count={@team.athlete_count}/>
    <footer>
      <button type="button" on.click={router.push("/teams/{team_id}")}>"Cancel"</button>
      <button class="primary">"Save draft"</button>
    </footer>
  </form>
}

view EditSurvey(id: Text) at "/surveys/{id}/edit" in Shell {
  live survey = await Server.surveys.one(id)
  var draft = Draft.of(@survey.plan)

  <title>"Edit survey"</title>
  <BackLink href="/surveys/{id}">{@survey.plan.title}</BackLink>
  <header><h1>"Edit survey"</h1></header>
  if not @survey.is_coach {
    <p class="alert">"Only the team's coaches can change a survey."</p>
    return
  }
  if @survey.why_locked is some(reason) {
    <p class="alert">{reason}</p>
    return
  }
  <TakeBackWarning guests={@survey.guests} change="Changing this draft"/>
  <form
    id="plan"
    edits={edit @draft}
    key={id}
    on.submit={
      is_changed = @draft.value() != @survey.plan
      if not is_changed
          or await may_take_back(@survey.guests, "Change this draft?", accept: "Save anyway") {
        await Server.surveys.update(id, form)
        router.push("/surveys/{id}")
      }
    }
  >
    <PlanFields plan={edit @draft} athlete_count={@survey.asked_count}/>
    <footer>
      <button type="button" on.click={router.push("/surveys/{id}")}>"Cancel"</button>
      <button class="primary">"Save changes"</button>
    </footer>
  </form>
}

// Goes in a form whose id is "plan".
view PlanFields(edit plan: Draft<Plan>, athlete_count: HeadCount) {
  // `drafts.Autosave` would keep the survey, but the compiler then can't show that AnswerFlow never
  // uses Storage.
  task warn_before_leaving {
    run while form_state.is_dirty("plan")

    await router.ask_before_leaving("Leave without saving this survey?")
  }

  <div class="card stack">
    <Field label="Title" placeholder="Mid-season check-in" value={edit @plan.title} required/>
    <div>
      <label>
        "Note to your athletes"
        <textarea
          rows="2"
          placeholder="Optional. Why you're asking, and what you'll do with the result."
          value={edit @plan.note}
        ></textarea>
      </label>
    </div>
  </div>
  <div class="card stack">
    <hgroup>
      <h2>"Questions"</h2>
      <p>"Athletes roll again for each one. A few clear questions work best."</p>
    </hgroup>
    <QuestionEditor questions={edit @plan.questions}/>
  </div>
  <div class="card stack">
    <hgroup>
      <h2>"The die"</h2>
      <p>
        "Forced answers give athletes cover, and blur the result. The first answer locks the odds."
      </p>
    </hgroup>
    <DieDesigner die={edit @plan.die} athlete_count={athlete_count}/>
  </div>
}
