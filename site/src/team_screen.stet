// The adults on a trip.
import avatar { Avatar }
import editing { Draft }
import icons { Icon }
import router
import widgets/dialog
import widgets/menus
import widgets/toasts
import ../../src/team { Teammate, TripRole }
import ../../src/trips
import ./inviting { Inviting }
import ./layout { Field }
import ./parts { CallLink, DeputyNotice }
import ./trip_layout { TripLayout }
import ./trip_settings { TripSettings }

view TeamScreen(trip_id: Text) at "/trips/{trip_id}/team" in TripLayout {
  live trip = await Server.trips.one(trip_id)
  live adults = await Server.team.list(trip_id)

  <h1>"Team"</h1>
  <DeputyNotice adults={@adults}/>
  <div class="columns">
    <section class="stack">
      <h2>"Adults"</h2>
      <ul class="list adults">
        for adult in @adults {
          <AdultRow trip_id={trip_id} adult={adult} is_organizer={@trip.is_organizer}/>
        }
      </ul>
    </section>
    if @trip.is_organizer { <Inviting trip_id={trip_id}/> }
  </div>
  <div class="columns">
    <section class="stack">
      <h2>"How to reach you"</h2>
      for me in @adults if me.is_me { <PhoneForm trip_id={trip_id} me={me}/> }
    </section>
    if @trip.is_organizer { <TripSettings key={@trip.id} trip={@trip}/> }
  </div>
}

// `is_organizer` is about the person who is looking.
view AdultRow(trip_id: Str, adult: Teammate, is_organizer: Bool) {
  fn leave() {
    if await dialog.confirm("Leave this trip?", accept: "Leave the trip", is_destructive: true) {
      await Server.team.remove(trip_id, adult.id)
      router.push("/")
    }
  }

  <li>
    <Avatar name={adult.name}/>
    <div>
      <strong>
        {adult.name} if adult.is_me { " (you)" }
      </strong>
      <small>
        if adult.role is :organizer { "Organizer" } else { "Chaperone" }
        " · {adult.pupil_count.with_noun("pupil", "pupils")}"
      </small>
      if not adult.phone.is_blank() { <small>{adult.phone}</small> }
    </div>
    <CallLink adult={adult}/>
    if is_organizer and not adult.is_me { <AdultMenu trip_id={trip_id} adult={adult}/> }
    if adult.is_me and not is_organizer {
      <button class="ghost" on.click={await leave()}>"Leave"</button>
    }
  </li>
}

view AdultMenu(trip_id: Str, adult: Teammate) {
  live other_role = if adult.role is :organizer { TripRole.chaperone } else { TripRole.organizer }

  action remove() {
    skip if running

    if await dialog.confirm(
      "Remove {adult.name} from the trip?",
      accept: "Remove",
      is_destructive: true,
    ) {
      await Server.team.remove(trip_id, adult.id)
    }
  }

  <menus.Menu class="ghost icon" aria-label="Manage {adult.name}">
    view label() { <Icon name={icons.ellipsis}/> }
    <menus.MenuItem on.click={Server.team.set_role(trip_id, adult.id, @other_role)}>
      "Make {@other_role.name}"
    </menus.MenuItem>
    <menus.MenuItem on.click={remove()}>"Remove from the trip"</menus.MenuItem>
  </menus.Menu>
}

view PhoneForm(trip_id: Str, me: Teammate) {
  var draft = Draft.of(me.phone)

  <form
    edits={edit @draft}
    key={me.id}
    on.submit={
      await Server.team.set_my_phone(trip_id, form)
      toasts.show("Number saved", kind: :success)
    }
  >
    <Field label="Your phone number on the day" type="tel" autocomplete="tel" value={edit @draft}/>
    <button>"Save number"</button>
  </form>
}
