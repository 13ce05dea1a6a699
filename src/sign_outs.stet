// The day's last handover, in which a pupil's adult lets them go home.
import calls
import server/backend { Tx, User }
import ../share/collecting { Collector }
import ./access
import ./account { name_of }
import ./log
import ./pupils
import ./state { Pupil, SignOut, State }

export mutation sign_out(
  user: User,
  edit db: State,
  edit tx: Tx,
  trip_id: Text,
  pupil_id: Text,
  collector: Collector,
) {
  viewer = access.adult(db, user, trip_id)
  pupil = access.pupil(db, viewer, pupil_id, :sign_out)
  profile = access.profile(db, viewer, pupil_id)
  obstacle = collecting.obstacle(
    profile.name,
    is_counting: db.has_open_roll(trip_id),
    is_in_handover: pupil.handover is not none,
    collectors: profile.collectors,
  )

  if obstacle is some(why) { fail calls.invalid(why) }
  if not profile.collectors.has(collector) {
    fail calls.invalid("{profile.name} can no longer go home that way. Check, and try again.")
  }

  made = SignOut { id: tx.new_id(), adult_id: viewer.id, at: tx.now, collector }
  db.pupils.remove(viewer.key(pupil_id))
  db.sign_outs.insert(viewer.key(pupil_id), made)
  log.record(edit db, edit tx, viewer, pupil_id, :signed_out(collector))
}

// `sign_out_id` is the one that the screen showed.
export mutation take_back(
  user: User,
  edit db: State,
  edit tx: Tx,
  trip_id: Text,
  pupil_id: Text,
  sign_out_id: Text,
) {
  viewer = access.adult(db, user, trip_id)
  made = access.sign_out_to_take_back(db, viewer, pupil_id, sign_out_id)
  name = access.pupil_name(db, viewer, pupil_id)
  if not db.adults.has(viewer.key(made.adult_id)) {
    fail calls.invalid(
      "{name} can't go back to {name_of(db, made.adult_id)}, who is no longer on the trip."
    )
  }

  if pupils.is_name_in_use(db, viewer, name) {
    fail calls.invalid("{name} can't come back while another pupil on the list has that name.")
  }

  db.sign_outs.remove(viewer.key(pupil_id))
  db.pupils.insert(viewer.key(pupil_id), Pupil { adult_id: made.adult_id })
  log.record(edit db, edit tx, viewer, pupil_id, :sign_out_taken_back)
}
