// How an adult gets onto a trip. They open its link and ask, and an organizer lets them in. A link
// gets forwarded, so by itself it shows nothing about any child.
import calls
import server/backend { Tx, User }
import ./access { Standing }
import ./account { name_of }
import ./state { Adult, JoinRequest, Phone, State, Trip }
import ./trips { TripDetails }

// ## For someone who has the link

pub data LinkedTrip { id: Text, details: TripDetails, organizers: List<Text>, standing: Standing }

export query open(user: User, db: State, code: Text) -> LinkedTrip {
  (trip_id, trip, standing) = access.linked_trip(db, user, code)
  organizers = db.adults.keys_in(:under(trip_id)).filter(key => db.is_organizer(trip_id, key.1))
  LinkedTrip {
    id: trip_id,
    details: trips.details_of(trip),
    organizers: organizers.map(key => name_of(db, key.1)),
    standing,
  }
}

export mutation ask_to_join(user: User, edit db: State, edit tx: Tx, code: Text, phone: Phone) {
  (trip_id, _, standing) = access.linked_trip(db, user, code)
  if standing is :on_the_trip { fail calls.invalid("You're already on this trip.") }
  email = tx.members.get(user.id)?.name else fail calls.refusal(:signed_out)
  db.requests.put((trip_id, user.id), JoinRequest { email, phone })
}

// ## For an organizer

pub data Applicant { key id: Text, name: Text, email: Text }
pub data Queue { join_code: Text, applicants: List<Applicant> }

export query queue(user: User, db: State, trip_id: Text) -> Queue {
  viewer = access.organizer(db, user, trip_id)
  applicants = access.requests(db, viewer).map(((id, request)) => {
    Applicant { id, name: name_of(db, id), email: request.email }
  })

  Queue { join_code: access.trip(db, viewer).join_code, applicants }
}

export mutation let_in(user: User, edit db: State, trip_id: Text, applicant_id: Text) {
  claim succeeds
    == ((old db).is_organizer(trip_id, user.id)
      and (old db).requests.has((trip_id, applicant_id))
      and not (old db).adults.has((trip_id, applicant_id)))
  claim if succeeds {
    db.adults.get((trip_id, applicant_id))?.role is some(:chaperone)
  }

  key = access.organizer(db, user, trip_id).key(applicant_id)
  request = db.requests.get(key) else fail already_answered()
  if db.adults.has(key) { fail already_answered() }
  db.requests.remove(key)
  db.adults.insert(key, Adult { role: :chaperone, phone: request.phone })
}

export mutation turn_away(user: User, edit db: State, trip_id: Text, applicant_id: Text) {
  claim succeeds
    == ((old db).is_organizer(trip_id, user.id) and (old db).requests.has((trip_id, applicant_id)))
  claim identical(db.adults, (old db).adults)

  key = access.organizer(db, user, trip_id).key(applicant_id)
  if not db.requests.has(key) { fail already_answered() }
  db.requests.remove(key)
}

fn already_answered() -> calls.CallError {
  calls.not_found("That request has already been answered.")
}

export mutation replace_link(user: User, edit db: State, edit tx: Tx, trip_id: Text) {
  trip = access.trip(db, access.organizer(db, user, trip_id))
  db.trips.put(trip_id, Trip { ..trip, join_code: tx.new_id() })
}
