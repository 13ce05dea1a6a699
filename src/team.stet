// The adults who are on a trip.
import calls { Edit }
import extra/text_order
import server/backend { User }
import ./access { Viewer }
import ./account { name_of }
import ./state { Adult, Phone, State }

pub type TripRole = state.TripRole

pub data Teammate {
  key id: Text,
  name: Text,
  phone: Phone,
  role: TripRole,
  pupil_count: Int,
  is_me: Bool,
}

// They're in the order of their names.
pub fn teammates(db: State, viewer: Viewer) -> List<Teammate> {
  var found = access.teammates(db, viewer).map(((id, adult)) => Teammate {
    id,
    name: name_of(db, id),
    phone: adult.phone,
    role: adult.role,
    pupil_count: db.pupils.count_by(it => it.adult, viewer.key(id)),
    is_me: id == viewer.id,
  })

  text_order.sort_by(edit found, teammate => teammate.name)
  found
}

export query list(user: User, db: State, trip_id: Text) -> List<Teammate> {
  teammates(db, access.adult(db, user, trip_id))
}

export mutation set_my_phone(
  user: User,
  edit db: State,
  trip_id: Text,
  change: Edit<Phone>,
) -> Phone {
  viewer = access.adult(db, user, trip_id)
  me = access.teammate(db, viewer, viewer.id)
  phone = change.over(me.phone)
  db.adults.put(viewer.key(viewer.id), Adult { ..me, phone })
  phone
}

export mutation set_role(
  user: User,
  edit db: State,
  trip_id: Text,
  adult_id: Text,
  role: TripRole,
) {
  viewer = access.organizer(db, user, trip_id)
  adult = access.teammate_to_manage(db, viewer, adult_id)
  db.adults.put(viewer.key(adult_id), Adult { ..adult, role })
}

// A chaperone leaves by removing themselves.
export mutation remove(user: User, edit db: State, trip_id: Text, adult_id: Text) {
  // No child is left in the care of someone who has gone.
  claim if succeeds {
    every pupil_id: Text { db.pupils.row((trip_id, pupil_id))?.adult_id != adult_id }
  }

  viewer = access.adult(db, user, trip_id)
  _ = access.teammate_to_manage(db, viewer, adult_id)
  (key, name) = (viewer.key(adult_id), name_of(db, adult_id))
  if db.pupils.count_by(it => it.adult, key) != 0 {
    fail calls.invalid("{name} still has pupils. Another adult has to accept them first.")
  }

  if db.pupils.count_by(it => it.receiver, key) != 0 {
    fail calls.invalid("A pupil is being handed to {name}. That has to be settled first.")
  }

  db.adults.remove(key)
}
