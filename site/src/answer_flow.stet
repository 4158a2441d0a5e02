// What an athlete sees of an open survey. Their answers are only in memory until they're sent, so
// nothing stays on the device.
import calls { Seen }
import icons { Icon }
import ../../share/estimate { smallest_group }
import ../../share/plan { Plan }
import ../../src/access { Listed }
import ../../src/answers { Answer }
import ../../src/surveys { ShownSurvey }
import ./asked_list { WhoIsAsked }
import ./die_views { DieLegend }
import ./layout { Notice }
import ./survey_status { status_of, turnout }

pub view AnswerFlow(survey: ShownSurvey, names: List<Listed>) {
  claim never uses Storage
  claim never uses Log

  live status = status_of(survey)

  // The plan that they're rolling under. A coach can still change it until the first answer.
  var begun: Plan? = none

  // A notice that takes the questions' place could be above where they had been scrolled to.
  task show_notice {
    run while @begun is not none and (@status is :answered or @begun != survey.plan)

    Window.scroll("html", 0, 0)
  }

  if @status is :answered {
    <Notice icon={icons.check} title="Thank you. Your answers are in.">
      <p>
        "They've been added to the survey's totals, and the app doesn't show them again, even to you. "
        "The result will be here once the survey closes."
      </p>
      <p>"Answered so far by {turnout(survey)}."</p>
    </Notice>
    <div class="card"><WhoIsAsked names={names} is_joint={survey.is_joint}/></div>
  } else if @status is :not_asked(why) {
    <Notice icon={icons.hourglass} title={why.title()}>
      <p>"{why.reason()} The result will be here once the survey closes."</p>
    </Notice>
    <div class="card"><WhoIsAsked names={names} is_joint={survey.is_joint}/></div>
  } else if @begun is none {
    <Introduction
      plan={survey.plan}
      is_joint={survey.is_joint}
      names={names}
      on.start={@begun = survey.plan}
    />
  } else if @begun != survey.plan {
    <Notice icon={icons.refresh_cw} title="Your coach has just changed this survey">
      <p>"Nothing was sent. Read the new instructions, and roll afresh for each question."</p>
      <button class="primary" on.click={@begun = none}>"Start again"</button>
    </Notice>
  } else {
    <Questions id={survey.id} plan={survey.plan}/>
  }
}

view Introduction(plan: Plan, is_joint: Bool, names: List<Listed>, on.start) {
  <div class="card stack">
    if not plan.note.is_blank() { <blockquote class="note">{plan.note}</blockquote> }
    <hgroup>
      <h2>"Find a die, and somewhere private"</h2>
      <p>"Roll it once for each question, and do what it says, even if that isn't true of you."</p>
    </hgroup>
    <DieLegend die={plan.die}/>
    <ul class="promises">
      <li>
        <Icon name={icons.dices}/>
        "You're never asked what you rolled, so any answer could be the die's."
      </li>
      <li>
        <Icon name={icons.eye_off}/>
        "The app doesn't show any coach your answers, only totals for the whole group."
      </li>
      <li>
        <Icon name={icons.users}/>
        if is_joint {
          "One rate is shown for all the teams together, with their number of yeses, and only if at least {smallest_group} answer in all."
        } else {
          "Only the team's rate and its number of yeses are shown, and only if at least {smallest_group} of you answer."
        }
      </li>
    </ul>
    <WhoIsAsked names={names} is_joint={is_joint} may_answer>
      <button class="primary" on.click={on.start()}>"I have a die"</button>
      <span class="muted">{plan.questions.size.with_noun("question", "questions")}</span>
    </WhoIsAsked>
  </div>
}

view Questions(id: Text, plan: Plan) {
  var choices: List<Answer?> = List.filled(plan.questions.size, none)
  var index = 0
  live is_last = @index == plan.questions.size - 1

  fn send() {
    // allow(unchecked-edit): AnswerFlow takes this view away as soon as the plan changes.
    await Server.answers.send(id, Seen.of(plan), @choices.filter_map(choice => choice))
  }

  // The focus alone wouldn't do, since a browser takes what's behind the top bar to be in view.
  task show_question {
    restart on @index

    Window.focus("question")
    Window.scroll_to("progress")
  }

  <form class="card stack" on.submit={if @is_last { await send() } else { @index += 1 }}>
    <div class="progress" id="progress">
      <span>"Question {@index + 1} of {plan.questions.size}"</span>
      <progress aria-hidden="true" value={@index + 1} max={plan.questions.size}></progress>
    </div>
    <h2 id="question" tabindex="-1">{plan.questions[@index].text}</h2>
    <p class="roll">
      <Icon name={icons.dices}/>
      if @index == 0 {
        "Roll your die where nobody can see it."
      } else {
        "Roll again for this one."
      }
    </p>
    <DieLegend die={plan.die}/>
    // allow(old-index): the choices never move.
    <YesOrNo choice={edit @choices[@index]}/>
    <footer>
      if @index > 0 {
        <button type="button" on.click={@index -= 1}>"Back"</button>
      }
      <button class="primary" disabled={@choices[@index] is none}>
        if @is_last { "Send my answers" } else { "Next" }
      </button>
    </footer>
  </form>
}

// Both have the same color, so that an answer doesn't stand out from across a room.
view YesOrNo(edit choice: Answer?) {
  <div class="choices" role="group" aria-labelledby="question">
    <strong>"Your answer"</strong>
    <button type="button" aria-pressed={@choice == 1} on.click={@choice = 1}>"Yes"</button>
    <button type="button" aria-pressed={@choice == 0} on.click={@choice = 0}>"No"</button>
  </div>
}
