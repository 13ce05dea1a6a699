// The frame around a trip's screens.
import icons { Icon }
import router
import ../../src/board { Board }
import ../../src/trips
import ./latest_roll { stage_of }
import ./layout { Layout }
import ./parts { is_coming_to_me }

pub view TripLayout(trip_id: Text, children: view()) at "/trips/{trip_id}" in Layout {
  live trip = await Server.trips.one(trip_id)
  live now = await Server.board.current(trip_id)
  live to_do = waiting_for_me(@now)

  task live { await Server.follow_changes() }

  <title>
    if @to_do > 0 { "({@to_do}) {@trip.details.name}" } else { "{@trip.details.name}" }
  </title>
  <div class="shell">
    <header>
      <a class="brand" href="/" title="All your trips">
        <Icon name={icons.chevron_left}/><span>{@trip.details.name}</span>
      </a>
      <nav>
        <NavLink href="/trips/{trip_id}" section="">
          <Icon name={icons.users_round}/>"My group"
          if @to_do > 0 { <b class="to-do">"{@to_do}"</b> }
        </NavLink>
        <NavLink href="/trips/{trip_id}/everyone" section="everyone">
          <Icon name={icons.layout_grid}/>"Everyone"
        </NavLink>
        <NavLink href="/trips/{trip_id}/pupils" section="pupils">
          <Icon name={icons.search}/>"Pupils"
        </NavLink>
        <NavLink href="/trips/{trip_id}/history" section="history">
          <Icon name={icons.clock}/>"History"
        </NavLink>
        <NavLink href="/trips/{trip_id}/team" section="team">
          <Icon name={icons.contact}/>"Team"
        </NavLink>
      </nav>
    </header>
    <main class="flow">children()</main>
  </div>
}

// The pupils that this adult has to tick or to accept, which shows on every screen.
fn waiting_for_me(now: Board) -> Int {
  stage = stage_of(now)
  now.pupils.count(pupil => {
    (pupil.adult.is_me and stage.standing(pupil) is :awaited) or is_coming_to_me(pupil)
  })
}

// `section` is the part of the address that follows the trip's id.
view NavLink(section: Str, children: view(), ...a) {
  live is_current = (router.segments().get(2) else "") == section

  <a aria-current={if @is_current { "page" }} ...>
    children()
  </a>
}
