// The first screen, which lists someone's trips and starts a new one.
import icons { Icon }
import locale
import router
import widgets/dialog
import ../../src/trips { TripSummary }
import ./layout { Field, HomeLayout }

view TripsScreen() at "/" in HomeLayout {
  live mine = await Server.trips.mine()
  var today = locale.local_date(Clock.now())
  var is_adding = false
  live earlier = @mine.filter(trip => @today is some(day) and trip.details.date < day).reversed()
  live coming = @mine.filter(trip => not @earlier.has(trip))

  <header>
    <h1>"Your trips"</h1>
    <button class="primary" on.click={@is_adding = true}>
      <Icon name={icons.plus}/>"New trip"
    </button>
  </header>
  if @coming.is_empty() {
    <div class="empty">
      <Icon name={icons.map}/>
      <h2>"No trips coming up"</h2>
      <p>
        "Start one if you're organizing. If you're helping, open the link that the organizer sent you."
      </p>
    </div>
  }
  <div class="stack coming">
    for trip in @coming { <TripCard trip={trip}/> }
  </div>
  if not @earlier.is_empty() {
    <section class="stack earlier">
      <h2>"Earlier"</h2>
      for trip in @earlier { <TripCard trip={trip}/> }
    </section>
  }
  if @is_adding { <NewTripDialog on.close={@is_adding = false}/> }
}

view TripCard(trip: TripSummary) {
  live date = trip.details.date

  <a class="card trip" href="/trips/{trip.id}">
    <span class="date" aria-hidden="true">
      <small>{locale.date(@date, :short_month)}</small>"{@date.day}"
    </span>
    <span class="about">
      <strong>{trip.details.name}</strong>
      <small>{locale.date(@date, :full)}</small>
      <small>
        "{trip.pupil_count.with_noun("pupil", "pupils")}, "
        {trip.adult_count.with_noun("adult", "adults")}
      </small>
      <span class="badge" class.primary={trip.is_organizer}>
        if trip.is_organizer { "Organizer" } else { "Chaperone" }
      </span>
    </span>
  </a>
}

view NewTripDialog(on.close) {
  <dialog.AlertDialog aria-label="Start a trip" on.close={on.close()}>
    <form
      on.submit={
        trip_id = await Server.trips.create(form)
        router.push("/trips/{trip_id}")
      }
    >
      <h2>"Start a trip"</h2>
      <Field label="Trip name" name="name" placeholder="Year 4 at the zoo" required autofocus/>
      <Field label="Date" name="date" type="date" required/>
      <footer>
        <button type="button" on.click={on.close()}>"Cancel"</button>
        <button class="primary">"Create trip"</button>
      </footer>
    </form>
  </dialog.AlertDialog>
}
