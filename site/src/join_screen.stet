// What a trip's link opens.
import locale
import ../../src/invitations
import ./layout { Field, HomeLayout }

view JoinScreen(code: Text) at "/join/{code}" in HomeLayout {
  live trip = await Server.invitations.open(code)

  <title>"Join {@trip.details.name}"</title>
  <div class="card stack">
    <hgroup>
      <h1>{@trip.details.name}</h1>
      <p>
        "{locale.date(@trip.details.date, :full)}, organized by {locale.list(@trip.organizers)}"
      </p>
    </hgroup>
    match @trip.standing {
      :outside => <AskForm code={code}/>
      :waiting => <p class="alert" role="status">
        "You've asked to join. It will be among your trips once an organizer lets you in."
      </p>
      :on_the_trip => {
        <p class="alert success" role="status">"You're on this trip."</p>
        <a class="button primary" href="/trips/{@trip.id}">"Open the trip"</a>
      }
    }
  </div>
}

view AskForm(code: Str) {
  <form on.submit={await Server.invitations.ask_to_join(code, form)}>
    <Field label="Your phone number" name="phone" type="tel" autocomplete="tel"/>
    <p class="muted">"It's optional. The trip's other adults can use it to call you on the day."</p>
    <button class="primary">"Ask to join"</button>
  </form>
}
