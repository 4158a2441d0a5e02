// What the page promises about an athlete's answers. Someone who knew all the others could work
// them out, so it mustn't say that a coach never can.
import test_tabs { css }
import server/scenarios
import ./account { joined }
import ./club { new_club, plan_with }
import ./main { play }

with scenarios, test_tabs

test "an athlete isn't told that their coach never sees their answers" {
  play(() => {
    club = new_club()
    (ann, id) = (club.add_athlete("ann"), club.add_open_survey(plan_with(["Hurt?"])))
    expect not ann.open_tab("/surveys/{id}").has_text(css("main"), "never sees your answers")
    expect not joined("bea").open_tab("/join/{club.code()}").has_text(css("main"), "never")
  })
}
