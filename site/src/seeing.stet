// Sending the presses that say "I can see this child". The server dates each by its arrival, so a
// late one would start a search in the wrong place.
import calls { CallError }
import ../../src/handovers
import ../../src/rolls
import ../../src/sightings

// How long a press may wait on the phone. The time runs on while that's locked.
const time_limit = 1m

// Taking a tick back is no sighting, so it may wait.
pub action set_ticked(pupil_id: Text, trip_id: Text, number: Int, is_ticked: Bool) {
  overlap if running

  if is_ticked {
    await calls.with_timeout(
      time_limit,
      () => await Server.rolls.set_ticked(pupil_id, trip_id, number, true),
    )
  } else {
    Server.rolls.set_ticked(pupil_id, trip_id, number, false)
  }
}

// What the pupil's box was last set to, if that's still on its way.
pub fn unsent_tick_or_untick(pupil_id: Str) -> Bool? {
  Server.rolls.set_ticked.pending_for(pupil_id)?.is_ticked
}

pub fn accept(trip_id: Str, pupil_id: Str, handover_id: Str) {
  await send_for_button(() => await Server.handovers.accept(trip_id, pupil_id, handover_id))
}

pub fn report(trip_id: Str, pupil_id: Str) {
  await send_for_button(() => await Server.sightings.report(trip_id, pupil_id))
}

// After a button's press has run out of time, Stet takes its next for another try at the same call.
// That's refused if the call has been canceled since, so it's then sent as a new one.
fn send_for_button(send: fn() fails CallError) {
  await calls.with_timeout(time_limit, () => {
    await send() catch error {
      if error.code != "write_canceled" { fail error }
      await send()
    }
  })
}
