// The rules that state.stet holds every change to. Each compares the State before a change with the
// State after it, and `user_id` is whoever made the change.
import ./state { State }

// Anyone may start a trip.
pub fn organizers_change_trips(before: State, after: State, user_id: Str) -> Bool {
  after.trips.all_changes(before.trips, (trip_id, old_trip, _) => {
    old_trip is none or before.is_organizer(trip_id, user_id)
  })
}

// An organizer can change every place but their own, so a trip always keeps one.
pub fn organizers_choose_adults(before: State, after: State, user_id: Str) -> Bool {
  after.adults.all_changes(before.adults, ((trip_id, adult_id), old_adult, new_adult) => {
    if adult_id != user_id { return before.is_organizer(trip_id, user_id) }
    match (old_adult, new_adult) {
      (none, _) => not before.trips.has(trip_id)
      (some(was), some(now)) => was.role == now.role
      (some(was), none) => was.role is :chaperone or not after.trips.has(trip_id)
    }
  })
}
