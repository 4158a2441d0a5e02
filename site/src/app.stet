// The page. Each screen is a view with an address, in one of the files that's imported here.
import calls { CallError }
import icons
import site
import ./layout { Notice, Shell }
import ./about_screen
import ./account_screen
import ./editor_screens
import ./home_screen
import ./invitation_screen
import ./join_screen
import ./people_screen
import ./reset_screens
import ./roster_screen
import ./survey_screen
import ./team_screen
import ./welcome { Welcome }

const config = site.Config {}

// This takes a screen's place if there's no such address, or if a query that the screen awaits is
// refused.
view ErrorPage(error: CallError) at else in Shell {
  // If a session has just ended, the layout is already offering a sign-in.
  if error.kind is :signed_out and not Server.session_ended {
    <Welcome/>
  } else {
    <Notice icon={icons.circle_alert} title={error.message}>
      <a class="button" href="/">"Go to your teams"</a>
    </Notice>
  }
}
