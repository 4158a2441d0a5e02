// What the whole team sees once a survey has closed.
import icons { Icon }
import ../../share/die { Die }
import ../../share/estimate { Estimate, smallest_group }
import ../../share/plan { Question }
import ../../share/stage { Outcome }
import ../../src/history { PastResult }
import ../../src/surveys { ShownSurvey }
import ./die_views { DieLegend }
import ./earlier_results { EarlierResults }
import ./layout { Notice }
import ./range_bar { RangeBar, Scale }
import ./survey_status { turnout }

pub view NoResult(survey: ShownSurvey) {
  <Notice icon={icons.shield} title="Too few answers for an estimate">
    <p>
      "This survey was answered by {turnout(survey)}, and an estimate takes {smallest_group} "
      "answers. Its totals have been deleted."
    </p>
  </Notice>
}

pub view Results(survey: ShownSurvey, outcome: Outcome, earlier: List<List<PastResult>>) {
  <p class="turnout">
    "Answered by {turnout(survey)}. These are the estimated true rates among those who answered, "
    "with the dice's forced answers taken away."
  </p>
  for i, question in survey.plan.questions {
    <QuestionResult question={question} found={outcome.estimates[i]} size={survey.answer_count}>
      <EarlierResults found={outcome.estimates[i]} earlier={earlier.get(i) else []}/>
    </QuestionResult>
  }
  <Method die={survey.plan.die} size={survey.answer_count}/>
}

view QuestionResult(question: Question, found: Estimate, size: Int, children: view()) {
  live fewest = (found.low * size).ceil_div(100)
  live most = found.high * size / 100

  <article class="card result">
    <h2>{question.text}</h2>
    <p class="rate"><strong>"{found.rate}%"</strong><span>"would truthfully say yes"</span></p>
    <div class="chart">
      <p class="range">
        <strong>"Likely {found.low}% to {found.high}%"</strong>
        ", or {@fewest} to {@most} of the {size} who answered."
      </p>
      <RangeBar found={found}/>
      <Scale/>
      if @fewest == 0 {
        <p class="caution">
          <Icon name={icons.info}/>
          "The dice alone could account for the yeses, so it may be nobody."
        </p>
      }
    </div>
    children()
  </article>
}

view Method(die: Die, size: Int) {
  live odds = die.odds()

  <div class="card stack method">
    <h2>"How these were worked out"</h2>
    <DieLegend die={die}/>
    <p>
      "Of the {size} answers to each question, this die should force about "
      "{share_of(size, @odds.yes)} to be yes and {share_of(size, @odds.no)} to be no. "
      "Each rate is the share of yeses in what's left."
    </p>
    <p class="muted">
      "Real dice don't fall evenly, so go by the range, which holds the true rate about 19 times in "
      "20. It can't allow for athletes who didn't answer, or who didn't follow their die."
    </p>
  </div>
}

// How many of `size` rolls should land on so many faces, to the nearest whole roll.
fn share_of(size: Int, face_count: Int) -> Int { (size * face_count + 3) / 6 }

expect share_of(22, 1) == 4 and share_of(20, 1) == 3
