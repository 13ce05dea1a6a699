// An organizer's form for a trip's name and date, and the button that deletes it.
import calls
import editing { Draft }
import router
import widgets/dialog
import widgets/toasts
import ../../src/trips { TripSummary }
import ./layout { Field }

pub view TripSettings(trip: TripSummary) {
  var draft = Draft.of(trip.details)
  live decision = calls.deciding_on(trip)

  fn delete() {
    detail = "Its pupils, notes, rolls and history will be gone for everyone. This can't be undone."
    if await dialog.confirm(
      "Delete {trip.details.name}?",
      detail: detail,
      accept: "Delete it",
      is_destructive: true,
    ) {
      await Server.trips.delete(@decision.seen)
      router.push("/")
    }
  }

  <section class="stack">
    <h2>"About the trip"</h2>
    <form
      edits={edit @draft}
      key={trip.id}
      on.submit={
        await Server.trips.update(trip.id, form)
        toasts.show("Trip saved", kind: :success)
      }
    >
      <Field label="Trip name" value={edit @draft.name} required/>
      <Field label="Date" type="date" value={edit @draft.date} required/>
      <div class="row">
        <button>"Save trip"</button>
        <button type="button" class="ghost danger end" on.click={await delete()}>
          "Delete trip"
        </button>
      </div>
    </form>
  </section>
}
