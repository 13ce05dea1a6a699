import server/scenarios { TestClient, start }
import ./account { joined, signed_in }
import ./main { play }
import ./pupils
import ./rolls
import ./team
import ./trips { new_trip }
import ./zoo { let_in }

const refusal = "This account can't start a trip. To join one, ask its organizer for the link."

// A refusal has to be in those words, and save nothing.
fn starts_a_trip(client: TestClient) -> Bool {
  earlier = client.send(Server.trips.mine())
  _ = new_trip(client, "Farm") catch e {
    expect e.kind is :forbidden and e.message == refusal
    expect client.send(Server.trips.mine()) == earlier
    return false
  }

  true
}

test "only those whom the school allows can start a trip, but others can help to run one"
    with scenarios {
  play(() => {
    start(["ORGANIZERS=@school.example, Lead@Club.example"])
    (ann, other) = (joined("ann", "school.example"), joined("other", "club.example"))
    trip_id = new_trip(ann, "Zoo")
    expect starts_a_trip(joined("lead", "club.example")) and starts_a_trip(signed_in("admin"))
    expect not starts_a_trip(other)
    for domain in ["notschool.example", "sub.school.example", "school.example.org"] {
      expect not starts_a_trip(joined("mal", domain))
    }

    deputy = let_in(ann, trip_id, other)
    ann.send(Server.team.set_role(trip_id, deputy.id, :organizer))
    deputy.send(Server.pupils.add(trip_id, "Ava", deputy.id))
    deputy.send(Server.rolls.call(trip_id, 1, "Gate"))
    expect not starts_a_trip(other)
  })
}
