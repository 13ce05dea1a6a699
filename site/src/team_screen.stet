// The adults on a trip.
import ../../src/trips
import ./inviting { Inviting }
import ./trip_layout { TripLayout }

view TeamScreen(trip_id: Text) at "/trips/{trip_id}/team" in TripLayout {
  live trip = await Server.trips.one(trip_id)

  <h1>"Team"</h1>
  if @trip.is_organizer { <Inviting trip_id={trip_id}/> }
}
