// What a visitor sees in place of any screen that needs an account.
import icons { Icon }
import router
import ./sign_in { SignInForm }

pub view Welcome() {
  <main class="welcome">
    <div class="stack pitch">
      <p class="row name"><Icon name={icons.kayak}/>"Slack Water"</p>
      <h1>"Nobody has to be the one who says it looks too rough."</h1>
      <p>
        "Each evening, paddlers privately give their limits for wind, distance from shore and hours afloat. The guide sees which routes suit everyone, and is never told who was cautious."
      </p>
    </div>
    <div class="stack">
      if router.segments().first() == "join" {
        <p class="alert">
          "You've been invited on a trip. Sign in or create an account to join it."
        </p>
      }
      <SignInForm/>
    </div>
  </main>
}
