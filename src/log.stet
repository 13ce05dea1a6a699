// The record of what each adult did about each pupil.
import server/backend { Tx }
import ./access { Viewer }
import ./state { Entry, Event, State }

pub fn record(edit db: State, edit tx: Tx, viewer: Viewer, pupil_id: Str, take event: Event) {
  db.log.insert(viewer.key(tx.new_id()), Entry {
    pupil_id,
    adult_id: viewer.id,
    adult_name: db.names.get(viewer.id),
    other_name: db.other_name(event),
    at: tx.now,
    event,
  })
}
