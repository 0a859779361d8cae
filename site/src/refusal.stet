// What takes the place of a screen that can't be shown.
import calls { CallError }
import ../../share/refusals
import ./welcome { Welcome }

pub view Refusal(error: CallError, children: view()) {
  // If a session has just ended, the layout is already offering a sign-in.
  if error.kind is :signed_out and not Server.session_ended {
    <Welcome/>
  } else {
    <div class="stack refusal">
      <h1>
        if error.kind is :unreachable { "This screen needs a signal." } else { {error.message} }
      </h1>
      children()
      <a class="button" href="/">"Go to the front page"</a>
    </div>
  }
}

// Whether the server has turned the user away. If their session has only just ended, a screen stays
// as it is, behind the form to sign in again.
pub fn is_turned_away(error: CallError) -> Bool {
  error.code == refusals.not_on_team or (error.kind is :signed_out and not Server.session_ended)
}
