// The trip that most scenes start from. Ann organizes it, and Bo and Cy are its chaperones.
import calls { Edit, ExportCall, Seen }
import test_tabs { BrowserTab }
import time
import server/scenarios { TestClient }
import ../share/collecting { Collector }
import ./account { joined }
import ./board { Board, PupilCard }
import ./collectors
import ./handovers
import ./history
import ./invitations
import ./pupils { PupilDetails, Reason }
import ./rolls { RollSummary }
import ./sightings
import ./sign_outs
import ./state { Place, TripName }
import ./team
import ./trips { TripDetails }

pub data Person { client: TestClient, id: Text }
pub data Zoo { id: Text, ann: Person, bo: Person, cy: Person }

// Bo has Ava, Ben and Cal, and Cy has Dee.
pub fn zoo_trip(surname: Str = "") -> Zoo {
  trip = zoo_without_pupils(surname: surname)
  trip.ann.send(trip.list("Cal\nAva\nBen", trip.bo))
  trip.ann.send(trip.list("Dee", trip.cy))
  trip
}

// The same, just after Ann has called the first roll.
pub fn zoo_in_a_roll() -> Zoo {
  trip = zoo_trip()
  trip.ann.send(trip.call_roll(1, "Gate"))
  trip
}

pub const inhaler = PupilDetails {
  name: "Ava",
  description: "Red coat",
  care_note: "Inhaler in her bag",
}

pub const three_lines = "ava: Sam Reed, Jo Reed, , Sam Reed\nBen: ALONE\nDee: Pat Fox, alone"

// The same before any roll, with a care note for Ava, and with entries for everyone but Cal.
pub fn zoo_at_the_gate() -> Zoo {
  trip = zoo_trip()
  trip.describe("Ava", PupilDetails { name: "Ava", description: "", care_note: "Inhaler" })
  trip.ann.send(trip.paste(three_lines))
  trip
}

// A surname tells the adults apart when one server has two such trips.
pub fn zoo_without_pupils(surname: Str = "") -> Zoo {
  client = joined("Ann{surname}")
  id = new_trip(client, TripName.of("Zoo{surname}") else panic("that's too long"))
  ann = Person { client, id: client.send(Server.team.list(id))[0].id }
  Zoo {
    id,
    ann,
    bo: let_in(client, id, joined("Bo{surname}")),
    cy: let_in(client, id, joined("Cy{surname}")),
  }
}

pub fn new_trip(organizer: TestClient, name: TripName, day: Str = "2027-03-01") -> Text {
  date = time.Date.parse(day) else panic("that isn't a date")
  organizer.send(Server.trips.create(TripDetails { name, date }))
}

// Has someone ask to join, and returns their id.
pub fn apply(organizer: TestClient, trip_id: Str, applicant: TestClient) -> Text {
  code = organizer.send(Server.invitations.queue(trip_id)).join_code
  applicant.send(Server.invitations.ask_to_join(code, "07700 900123"))
  organizer.send(Server.invitations.queue(trip_id)).applicants[0].id
}

pub fn let_in(organizer: TestClient, trip_id: Str, client: TestClient) -> Person {
  id = apply(organizer, trip_id, client)
  organizer.send(Server.invitations.let_in(trip_id, id))
  Person { client, id }
}

pub fn Person.send(self, call: ExportCall<()>) { @client.send(call) }

// Returns the words that a call is refused with.
pub fn Person.refusal(self, call: ExportCall<()>) -> Text {
  @send(call) catch refusal { return refusal.message }
  "It wasn't refused."
}

pub fn Person.name(self) -> Text { @client.send(Server.account.my_name()) }

pub fn Person.change_name(self, typed: Text) {
  _ = @client.send(Server.account.change_name(Edit.of(@name(), typed)))
}

pub const only_organizers = "Only an organizer of the trip can do that."

// Opens one of the trip's screens, such as "/team".
pub fn Zoo.open(self, person: Person, screen: Str = "") -> BrowserTab {
  person.client.open_tab("/trips/{@id}{screen}")
}

pub fn Zoo.board(self, person: Person) -> Board { person.client.send(Server.board.current(@id)) }

pub fn Zoo.pupil(self, name: Str) -> PupilCard {
  @board(@ann).pupils.first_where(it => it.details.name == name) else panic("they aren't listed")
}

pub fn Zoo.roll(self) -> RollSummary { @board(@ann).roll else panic("none has been called") }

pub fn Zoo.who_has_whom(self) -> Text {
  @board(@ann).pupils.map(it => "{it.details.name}: {it.adult.name}").join(", ")
}

pub fn Zoo.describe(self, name: Str, details: PupilDetails) {
  card = @pupil(name)
  _ = @ann.client.send(Server.pupils.update(@id, card.id, Edit.of(card.details, details)))
}

// Who may collect a pupil, with one on each line.
pub fn Zoo.entries(self, name: Str) -> Text {
  collecting.as_typed(@pupil(name).collectors else panic("Ann may read them"))
}

pub fn Zoo.allow(self, name: Str, typed: Text) {
  change = Edit.of(@entries(name), typed)
  _ = @ann.client.send(Server.collectors.update(@id, @pupil(name).id, change))
}

// These two are as Bo reads them, with the newest line first.
pub fn Zoo.history_of(self, pupil_id: Str) -> List<Text> {
  @bo.client.send(Server.history.of_pupil(@id, pupil_id, none)).lines.map(it => it.text)
}

pub fn Zoo.handovers(self) -> List<Text> {
  @bo.client.send(Server.history.moves(@id, none)).lines.map(it => it.text)
}

// ## Calls
// Each is what a screen would send just now, so one that's kept for later is from a stale screen.

// `names` has one on each line.
pub fn Zoo.list(self, names: Text, adult: Person) -> ExportCall<()> {
  Server.pupils.add(@id, names, adult.id)
}

pub fn Zoo.share_out(self, names: Text) -> ExportCall<()> { Server.pupils.add(@id, names, none) }

pub fn Zoo.take_off(self, name: Str, reason: Reason = "Collected early") -> ExportCall<()> {
  card = @pupil(name)
  Server.pupils.take_off(@id, card.id, Seen.of(card.adult.id), reason)
}

pub fn Zoo.paste(self, lines: Text) -> ExportCall<()> { Server.collectors.paste(@id, lines) }

pub fn Zoo.offer(self, name: Str, receiver: Person) -> ExportCall<()> {
  card = @pupil(name)
  Server.handovers.offer(@id, card.adult.id, receiver.id, [card.id])
}

pub fn Zoo.accept(self, name: Str) -> ExportCall<()> {
  Server.handovers.accept(@id, @pupil(name).id, @handover_id(name))
}

pub fn Zoo.decline(self, name: Str) -> ExportCall<()> {
  Server.handovers.decline(@id, @pupil(name).id, @handover_id(name))
}

pub fn Zoo.withdraw(self, name: Str) -> ExportCall<()> {
  Server.handovers.withdraw(@id, @pupil(name).id, @handover_id(name))
}

fn Zoo.handover_id(self, name: Str) -> Text { @pupil(name).handover?.id else panic("none is open") }

pub fn Zoo.report(self, name: Str) -> ExportCall<()> {
  Server.sightings.report(@id, @pupil(name).id)
}

// These three name their roll, as a screen does.
pub fn Zoo.call_roll(self, number: Int, place: Place = "") -> ExportCall<()> {
  Server.rolls.call(@id, number, place)
}

pub fn Zoo.complete_roll(self, number: Int) -> ExportCall<()> { Server.rolls.complete(@id, number) }

pub fn Zoo.end_roll_early(self, number: Int) -> ExportCall<()> {
  Server.rolls.end_early(@id, number)
}

pub fn Zoo.tick(self, name: Str, is_ticked: Bool = true) -> ExportCall<()> {
  Server.rolls.set_ticked(@pupil(name).id, @id, @roll().number, is_ticked)
}

pub fn Zoo.sign_out(self, name: Str, collector: Collector) -> ExportCall<()> {
  Server.sign_outs.sign_out(@id, @pupil(name).id, collector)
}

// This is for the newest sign-out of a pupil with that name.
pub fn Zoo.take_back(self, name: Str) -> ExportCall<()> {
  gone = @board(@ann).gone_home.first_where(it => it.name == name) else panic("they haven't gone")
  Server.sign_outs.take_back(@id, gone.pupil_id, gone.id)
}
