// How a survey stands for whoever is reading it, and the words for that, which several screens use.
import locale
import ../../share/stage { Stage }
import ../../src/surveys { ShownSurvey }

// An open survey's is one of the middle four.
pub type Status =
  | draft
  | coaching
  | answered
  | not_asked(NotAsked)
  | needs_answer
  | no_result
  | has_result

// Why an athlete isn't on a survey's list. The page isn't told which reason it was on a joint one.
pub type NotAsked = joined_late | joined_late_or_coached

pub fn status_of(survey: ShownSurvey) -> Status {
  match survey.stage {
    :draft => :draft
    :open(_) if survey.is_coach => :coaching
    :open(_) if survey.has_answered => :answered
    :open(_) if survey.is_asked => :needs_answer
    :open(_) => :not_asked(if survey.is_joint { :joined_late_or_coached } else { :joined_late })
    :closed(_) => if survey.stage.result() is none { :no_result } else { :has_result }
  }
}

pub view StageBadge(survey: ShownSurvey) {
  match status_of(survey) {
    :draft => <span class="badge">"Draft"</span>
    :coaching => <span class="badge success">"Open"</span>
    :answered => <span class="badge success">"Answered"</span>
    :not_asked(why) => <span class="badge">{why.badge()}</span>
    :needs_answer => <span class="badge warning">"Needs your answer"</span>
    :no_result => <span class="badge">"No estimate"</span>
    :has_result => <span class="badge primary">"Results"</span>
  }
}

table NotAsked.badge(self) -> Str {
  :joined_late            => "Opened before you joined"
  :joined_late_or_coached => "Not on its list"
}

pub table NotAsked.title(self) -> Str {
  :joined_late            => "This survey opened before you joined"
  :joined_late_or_coached => "This survey doesn't ask you"
}

pub table NotAsked.reason(self) -> Str {
  :joined_late            => "It only asks the athletes who were on the team then."
  :joined_late_or_coached => "It opened before you joined, or while you coached one of its teams."
}

pub fn turnout(survey: ShownSurvey) -> Text {
  verb = if survey.asked_count == 1 { "was" } else { "were" }
  "{survey.answer_count} of the {survey.asked_count} who {verb} asked"
}

pub view Timing(stage: Stage) {
  if stage is :open(some(deadline)) { <span>"Closes {locale.date_time(deadline)}"</span> }
  if stage is :closed(outcome) {
    <span>"Closed {locale.moment_date(outcome.closed_at)}"</span>
  }
}
