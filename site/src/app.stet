// The page. Each screen is a view with an address. To add one, write it in a file of its own and
// import that file here.
import calls { CallError }
import site
import ../../src/handovers
import ../../src/rolls
import ../../src/sightings
import ./layout { Layout }
import ./account_screen
import ./going_home_screen
import ./group_screen
import ./history_screen
import ./join_screen
import ./overview_screen
import ./people_screen
import ./pupil_screen
import ./pupils_screen
import ./reset_screens
import ./seeing
import ./team_screen
import ./trips_screen
import ./welcome { Welcome }

// No screen sends a sighting except through seeing.stet, which gives each a time limit.
claim never uses rolls.set_ticked except [seeing.set_ticked, seeing.unsent_tick_or_untick]
claim never uses handovers.accept except [seeing.accept]
claim never uses sightings.report except [seeing.report]

// The page's settings, which an ordinary app leaves as they are.
const config = site.Config {}

// This takes a screen's place if there's no such address, or if a query that the screen awaits is
// refused.
view ErrorPage(error: CallError) at else in Layout {
  // If a session has just ended, the layout is already offering a sign-in.
  if error.kind is :signed_out and not Server.session_ended {
    <Welcome/>
  } else {
    <div class="empty refusal">
      <h1>{error.message}</h1>
      <a href="/">"Go to your trips"</a>
    </div>
  }
}
