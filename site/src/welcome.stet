// What a visitor sees in place of any screen that needs an account.
import router
import ../../share/die { usual_die }
import ./die_views { DieFace }
import ./sign_in { SignInForm }

pub view Welcome() {
  <div class="welcome">
    <div class="stack">
      <div class="dice">
        for index, face in usual_die.faces key index { <DieFace number={index + 1} face={face}/> }
      </div>
      <h1>"Ask the question that nobody wants to answer"</h1>
      <p>
        "How many of your athletes train through injuries? In Dice Survey, a private roll sometimes "
        "dictates the answer. So nobody has to own up, and the team still learns its true rate."
      </p>
      <a href="/how-it-works">"See how it works"</a>
    </div>
    <div class="stack">
      if router.segments().first() == "join" {
        <p class="alert primary sign-in">"To join your team, sign in or create an account."</p>
      }
      <SignInForm/>
    </div>
  </div>
}
