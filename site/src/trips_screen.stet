// The first screen, where someone starts a trip.
import ../../src/account
import ../../src/trips
import ./layout { Field, Layout }

view TripsScreen() at "/" in Layout {
  live name = await Server.account.my_name()

  <header>
    <a href="/account">{@name}</a>
    <button on.click={Server.sign_out("/")}>"Sign out"</button>
  </header>
  <form
    on.submit={
      _ = await Server.trips.create(form)
      form.reset()
    }
  >
    <Field label="Trip name" name="name" required/>
    <Field label="Date" name="date" type="date" required/>
    <button class="primary">"Create trip"</button>
  </form>
}
