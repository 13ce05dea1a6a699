// Who saw a pupil last. That's worked out from the log, so a tick that's taken back leaves no false
// trail for a search to follow.
import server/backend { Tx, User }
import ./access { Viewer }
import ./log
import ./state { Entry, State }

// Any adult on the trip can say that they see a pupil. It isn't a tick, and it moves nobody.
export mutation report(user: User, edit db: State, edit tx: Tx, trip_id: Text, pupil_id: Text) {
  viewer = access.adult(db, user, trip_id)
  _ = access.pupil(db, viewer, pupil_id, :see)
  log.record(edit db, edit tx, viewer, pupil_id, :spotted)
}

pub fn latest(db: State, viewer: Viewer, pupil_id: Str) -> Entry? {
  // The walk goes back in time, so an untick is met just before the tick that it undid.
  var is_tick_undone = false
  for row in access.pupil_log(db, viewer, pupil_id) {
    entry = row.value()
    match entry.event {
      :unticked(_) => is_tick_undone = true
      :ticked(_) if is_tick_undone => is_tick_undone = false
      :ticked(_) | :accepted(_) | :spotted => return entry
      :listed(_) | :offered(_) | :declined | :withdrawn | :taken_off(_) => {}
    }
  }

  none
}
