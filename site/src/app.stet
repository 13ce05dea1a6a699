// The page. Each screen is a view with an address. To add one, write it in a file of its own and
// import that file here.
import calls { CallError }
import site
import ../../src/handovers
import ../../src/rolls
import ../../src/sightings
import ./layout { Layout }
import ./account_screen
import ./going_home_screen
import ./group_screen
import ./history_screen
import ./join_screen
import ./overview_screen
import ./people_screen
import ./pupil_screen
import ./pupils_screen
import ./reset_screens
import ./team_screen
import ./trips_screen
import ./welcome { Welcome }

// The server dates a sighting by its arrival, so no screen sends one without a minute's limit.
claim before Server.rolls.set_ticked(_, _, _, is_ticked) {
  if is_ticked { calls.with_timeout(timeout: 1m) called }
}

claim before Server.handovers.accept(_, _, _) { calls.with_timeout(timeout: 1m) called }
claim before Server.sightings.report(_, _) { calls.with_timeout(timeout: 1m) called }

// The page's settings, which an ordinary app leaves as they are.
const config = site.Config {}

// This takes a screen's place if there's no such address, or if a query that the screen awaits is
// refused.
view ErrorPage(error: CallError) at else in Layout {
  // If a session has just ended, the layout is already offering a sign-in.
  if error.kind is :signed_out and not Server.session_ended {
    <Welcome/>
  } else {
    <div class="empty refusal">
      <h1>{error.message}</h1>
      <a href="/">"Go to your trips"</a>
    </div>
  }
}
