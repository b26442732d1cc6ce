// The page. Each screen is a view with an address. To add one, write it in a file of its own and
// import that file here.
import calls { CallError }
import site
import ./analysis_layout { NoPeeking }
import ./layout { Doorway }
import ./account_screen
import ./game_editor
import ./history_screens
import ./home_screen
import ./match_screen
import ./people_screen
import ./progress_screen
import ./reset_screens
import ./review/retry_screen
import ./review/screen
import ./room_screen
import ./round_screen
import ./sign_in { Welcome, WaitingRoom }
import ./talk/question_screen
import ./talk/round_page

const config = site.Config {}

// This takes a screen's place if there's no such address, or if a query that the screen awaits is
// refused.
view ErrorPage(error: CallError) at else in Doorway {
  // If a session has just ended, the layout is already offering a sign-in.
  if error.kind is :signed_out and not Server.session_ended {
    <Welcome/>
  } else if error.code == "waiting" {
    <WaitingRoom/>
  } else if error.code == "playing" {
    <NoPeeking/>
  } else {
    <div class="empty">
      <h1 class="headline">{error.message}</h1>
      <a class="button" href="/">"Go to the games"</a>
    </div>
  }
}
