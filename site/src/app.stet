// The page. Each screen is a view with an address. To add one, write it in a file of its own and
// import that file here.
import calls { CallError }
import site
import ../../share/refusals { practice_closed }
import ./layout { Layout }
import ./account_screen
import ./contest_screen
import ./contests_screen
import ./desk_screen
import ./entered_screen { PracticeClosed }
import ./exercise_screen
import ./families_screen
import ./family_screen
import ./home_screen
import ./paper_screen
import ./people_screen
import ./practice_screen
import ./problem_drafts { DraftWithoutEditor }
import ./problem_editor
import ./problem_screen
import ./problems_screen
import ./reset_screens
import ./results_screen
import ./standings_screen
import ./students_screens
import ./welcome { Welcome }

// The page's settings, which an ordinary app leaves as they are.
const config = site.Config {}

// This takes a screen's place if there's no such address, or if a query that the screen awaits is
// refused.
view ErrorPage(error: CallError) at else in Layout {
  // If a session has just ended, the layout is already offering a sign-in.
  if error.kind is :signed_out and not Server.session_ended {
    <Welcome/>
  } else if error.code == practice_closed {
    <PracticeClosed reason={error.message}/>
  } else {
    <div class="empty">
      <h1>{error.message}</h1>
      <a href="/">"Go to the first page"</a>
    </div>
    <DraftWithoutEditor/>
  }
}
