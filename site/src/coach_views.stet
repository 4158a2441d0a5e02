// What a coach sees of a survey that hasn't closed.
import ../../share/plan { Plan }
import ./die_views { DieLegend }

pub view PlanPreview(plan: Plan) {
  <div class="card stack">
    <h2>"What athletes are asked"</h2>
    if not plan.note.is_blank() { <blockquote class="note">{plan.note}</blockquote> }
    <ol class="questions">
      for question in plan.questions { <li>{question.text}</li> }
    </ol>
    <DieLegend die={plan.die}/>
  </div>
}
