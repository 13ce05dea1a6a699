// The frame around a trip's screens.
import icons { Icon }
import router
import ../../src/trips
import ./layout { Layout, Logo }

pub view TripLayout(trip_id: Text, children: view()) at "/trips/{trip_id}" in Layout {
  live trip = await Server.trips.one(trip_id)

  task live { await Server.follow_changes() }

  <title>{@trip.details.name}</title>
  <div class="shell">
    <header>
      <a class="brand" href="/" title="All your trips"><Logo/><span>{@trip.details.name}</span></a>
      <nav>
        <NavLink href="/trips/{trip_id}/everyone" section="everyone">
          <Icon name={icons.layout_grid}/>"Everyone"
        </NavLink>
        <NavLink href="/trips/{trip_id}/pupils" section="pupils">
          <Icon name={icons.search}/>"Pupils"
        </NavLink>
        <NavLink href="/trips/{trip_id}/team" section="team">
          <Icon name={icons.contact}/>"Team"
        </NavLink>
      </nav>
    </header>
    <main class="flow">children()</main>
  </div>
}

// `section` is the part of the address that follows the trip's id.
view NavLink(section: Str, children: view(), ...a) {
  live is_current = (router.segments().get(2) else "") == section

  <a aria-current={if @is_current { "page" }} ...>
    children()
  </a>
}
