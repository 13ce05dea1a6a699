// The trip that most scenes start from. Ann organizes it, and Bo and Cy are its chaperones.
import calls { ExportCall }
import test_tabs { BrowserTab }
import server/scenarios { TestClient }
import ./account { joined }
import ./invitations
import ./team
import ./trips { new_trip }

pub data Person { client: TestClient, id: Text }
pub data Zoo { id: Text, ann: Person, bo: Person, cy: Person }

pub fn zoo_without_pupils() -> Zoo {
  client = joined("Ann")
  id = new_trip(client, "Zoo")
  ann = Person { client, id: client.send(Server.team.list(id))[0].id }
  Zoo { id, ann, bo: let_in(client, id, joined("Bo")), cy: let_in(client, id, joined("Cy")) }
}

// Has someone ask to join, and returns their id.
pub fn apply(organizer: TestClient, trip_id: Str, applicant: TestClient) -> Text {
  code = organizer.send(Server.invitations.queue(trip_id)).join_code
  applicant.send(Server.invitations.ask_to_join(code, "07700 900123"))
  organizer.send(Server.invitations.queue(trip_id)).applicants[0].id
}

pub fn let_in(organizer: TestClient, trip_id: Str, client: TestClient) -> Person {
  id = apply(organizer, trip_id, client)
  organizer.send(Server.invitations.let_in(trip_id, id))
  Person { client, id }
}

pub fn Person.send(self, call: ExportCall<()>) { @client.send(call) }

// Returns the words that a call is refused with.
pub fn Person.refusal(self, call: ExportCall<()>) -> Text {
  @send(call) catch refusal { return refusal.message }
  "It wasn't refused."
}

pub const only_organizers = "Only an organizer of the trip can do that."

// Opens one of the trip's screens, such as "/team".
pub fn Zoo.open(self, person: Person, screen: Str = "") -> BrowserTab {
  person.client.open_tab("/trips/{@id}{screen}")
}
