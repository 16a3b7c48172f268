// The page. Each screen is a view with an address. To add one, write it in a file of its own and
// import that file here.
import calls { CallError }
import site
import widgets/dialog
import ../../src/answering
import ./building_screen
import ./duties
import ./history_screens
import ./home_screen
import ./layout { Layout }
import ./account_screen
import ./buildings_screen
import ./people_screen
import ./reset_screens
import ./sign_in { SignInForm }

// A steward can't take these back, and their buttons move, so a tap alone is never enough.
claim before Server.answering.restore(_) { dialog.confirm returned true }

claim before Server.answering.confirm(id) {
  any duties.question_about(request) returned question {
    request.id == id and any dialog.confirm(shown) returned true { shown == question }
  }
}

// The page's settings, which an ordinary app leaves as they are.
const config = site.Config {}

// This takes a screen's place if there's no such address, or if a query that the screen awaits is
// refused.
view ErrorPage(error: CallError) at else in Layout {
  <div class="error-page stack">
    // If a session has just ended, the layout is already offering a sign-in.
    if error.kind is :signed_out and not Server.session_ended {
      <SignInForm/>
    } else {
      <h1>{error.message}</h1>
      <a href="/">"Go to the roll call"</a>
    }
  </div>
}
