// The parts of a survey's screen that are only for coaches.
import calls
import icons { Icon }
import locale
import router
import widgets/dialog
import ../../share/estimate { smallest_group }
import ../../share/plan { Plan }
import ../../src/access { Listed }
import ../../src/closing
import ../../src/surveys { Opening, ShownSurvey }
import ./asked_list { WhoIsAsked }
import ./copy_link { CopyLink }
import ./deadline_dialog { DeadlineButton }
import ./die_views { DieLegend }
import ./guest_list { GuestList, names_of }
import ./layout { Field }
import ./survey_status { turnout }

const no_estimate: Text = "There can be no estimate, since that takes {smallest_group} answers."

pub view CoachButtons(survey: ShownSurvey) {
  live decision = calls.deciding_on(survey.plan)

  fn delete() {
    question = "Delete “{survey.plan.title}”?"
    if await dialog.confirm(question, accept: "Delete", is_destructive: true) {
      await Server.surveys.delete(survey.id, @decision.seen)
      router.replace("/teams/{survey.team_id}")
    }
  }

  fn ask_again() {
    id = await Server.surveys.ask_again(survey.id)
    router.push("/surveys/{id}")
  }

  <div class="row coach-buttons">
    if survey.may_run and survey.answer_count == 0 {
      <button class="ghost" on.click={await delete()}><Icon name={icons.trash_2}/>"Delete"</button>
    }
    if survey.stage is :closed(_) {
      <button class="ghost" on.click={Window.print()}><Icon name={icons.printer}/>"Print"</button>
      if survey.may_run {
        <button on.click={await ask_again()}><Icon name={icons.repeat}/>"Ask again"</button>
      }
    }
    if survey.why_locked is none {
      <a class="button" href="/surveys/{survey.id}/edit"><Icon name={icons.pencil}/>"Edit"</a>
    }
  </div>
}

pub view DraftView(survey: ShownSurvey) {
  live opening = Server.surveys.opening(survey.id)

  <div class="card stack">
    <hgroup>
      <h2>"Ready to ask?"</h2>
      <p>
        "Only coaches see a draft. Once it's open, "
        if names_of(survey.guests, :accepted).is_empty() {
          "you can edit it until the first answer."
        } else {
          "a joint survey can't be edited, and its teams can't change."
        }
      </p>
    </hgroup>
    if @opening is some(opening) { <OpeningForm id={survey.id} opening={opening}/> }
  </div>
  <GuestList id={survey.id} guests={survey.guests}/>
  <PlanPreview plan={survey.plan} why_locked={survey.why_locked}/>
}

view OpeningForm(id: Text, opening: Opening) {
  live decision = calls.deciding_on(opening)
  live asked = opening.athlete_count.with_noun("athlete", "athletes")
  live partners = names_of(opening.guests, :accepted)
  live warnings = warnings_about(opening)

  fn open(deadline: Moment?) {
    if not @warnings.is_empty() {
      detail = "{@warnings.join(" ")} Nobody can be added later."
      is_sure = await dialog.confirm("Open it to {@asked}?", detail: detail, accept: "Open anyway")
      if not is_sure { return }
    }

    await Server.surveys.open(id, @decision.seen, deadline)
  }

  <p><strong>"{@asked} will be asked."</strong>" Nobody can be added later."</p>
  if not @partners.is_empty() {
    <p class="partners">
      "It opens to {locale.list(["your team"] + @partners)}. "
      "Your athletes' names will be shown to every team that takes part."
    </p>
  }
  for warning in @warnings { <p class="alert warning">{warning}</p> }
  <form class="opening" on.submit={await open(form)}>
    <Field label="Closing time (optional)" name="deadline" type="datetime-local"/>
    <button class="primary">"Open to athletes"</button>
  </form>
}

fn warnings_about(opening: Opening) -> List<Text> {
  var warnings = List<Text>()
  unanswered = names_of(opening.guests, :invited)
  if not unanswered.is_empty() {
    count = unanswered.size.with_noun("unanswered invitation", "unanswered invitations")
    warnings.push("{count} will lapse: {locale.list(unanswered)}.")
  }

  if opening.waiting_count > 0 {
    waiting = opening.waiting_count.with_noun("person who is", "people who are")

    // On a joint survey, they may be asked anyway, as another team's athlete.
    effect = if names_of(opening.guests, :accepted).is_empty() {
      "won't be asked"
    } else {
      "your team won't be asked as part of it"
    }

    warnings.push("{waiting} waiting to join {effect}, unless you let them in first.")
  }

  if opening.athlete_count < smallest_group { warnings.push(no_estimate) }
  warnings
}

pub view OpenView(survey: ShownSurvey, names: List<Listed>, deadline: Moment?) {
  <div class="card stack turnout">
    <hgroup>
      <h2>"Answered by {turnout(survey)}"</h2>
      <p>{prospects(survey)}</p>
    </hgroup>
    <Seats taken={survey.answer_count} total={survey.asked_count}/>
    <div class="row">
      <CopyLink path="/surveys/{survey.id}"/>
      if survey.may_run {
        <DeadlineButton id={survey.id} deadline={deadline}/>
        <CloseButton survey={survey}/>
      }
    </div>
  </div>
  <div class="card"><WhoIsAsked names={names} is_joint={survey.is_joint}/></div>
  <PlanPreview plan={survey.plan} why_locked={survey.why_locked}/>
}

fn prospects(survey: ShownSurvey) -> Text {
  if survey.asked_count < smallest_group { return no_estimate }
  match smallest_group - survey.answer_count {
    1 => "1 more is needed for an estimate."
    missing if missing > 1 => "{missing} more are needed for an estimate."
    else => "That's enough for an estimate, and more will narrow it."
  }
}

view CloseButton(survey: ShownSurvey) {
  live has_enough = survey.answer_count >= smallest_group

  fn close() {
    (detail, accept) = if @has_enough {
      readers = if survey.is_joint { "Everyone on its teams" } else { "The whole team" }
      ("{readers} will see the result. A survey can't be reopened.", "Close and publish")
    } else {
      (
        "Too few have answered, so there will be no estimate. A survey can't be reopened.",
        "Close anyway",
      )
    }

    if await dialog.confirm(
      "Close this survey?",
      detail: detail,
      accept: accept,
      is_destructive: not @has_enough,
    ) {
      await Server.closing.close(survey.id)
    }
  }

  <button class="end" class.primary={@has_enough} on.click={await close()}>"Close survey"</button>
}

// The dots fill in from the start, and none of them stands for a particular athlete.
view Seats(taken: Int, total: Int) {
  <div class="seats" aria-hidden="true">
    for seat in 0..total key seat {
      <span class="seat" class.taken={seat < taken}></span>
    }
  </div>
}

pub view PlanPreview(plan: Plan, why_locked: Text?) {
  <div class="card stack">
    <hgroup>
      <h2>"What athletes are asked"</h2>
      if why_locked is some(reason) { <p class="row"><Icon name={icons.lock}/>{reason}</p> }
    </hgroup>
    if not plan.note.is_blank() { <blockquote class="note">{plan.note}</blockquote> }
    <ol class="questions">
      for question in plan.questions { <li>{question.text}</li> }
    </ol>
    <DieLegend die={plan.die}/>
  </div>
}
