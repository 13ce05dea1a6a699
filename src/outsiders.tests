// Each of a trip's calls is sent by everyone who may not make it, at a moment when it would work,
// and then by someone who may. access.tests can't do that for let_in or rolls.call, which its own
// set-up has to use first.
import calls { Edit, ExportCall, Seen }
import server/scenarios { TestClient, anonymous }
import ./account { joined, signed_in }
import ./board
import ./collectors
import ./history
import ./invitations
import ./main { play }
import ./pupils
import ./sightings
import ./team
import ./trips { TripDetails }
import ./zoo { Person, Zoo, apply, inhaler, let_in, new_trip, only_organizers, zoo_trip }

with scenarios

data Trial { trip: Zoo, outsiders: List<TestClient>, chaperones: List<Person> }

fn new_trial() -> Trial {
  trip = zoo_trip()
  ann = trip.ann.client
  [removed, departed, demoted] = ["removed", "departed", "demoted"].map(
    name => let_in(ann, trip.id, joined(name))
  ) else panic("there are three")
  for person in [removed, demoted] {
    ann.send(Server.team.set_role(trip.id, person.id, :organizer))
  }

  ann.send(Server.team.remove(trip.id, removed.id))
  ann.send(Server.team.set_role(trip.id, demoted.id, :chaperone))
  departed.send(Server.team.remove(trip.id, departed.id))

  (turned_away, neighbor) = (joined("turned-away"), joined("neighbor"))
  ann.send(Server.invitations.turn_away(trip.id, apply(ann, trip.id, turned_away)))
  _ = new_trip(neighbor, "Farm")
  Trial {
    trip,
    outsiders: [removed.client, departed.client, turned_away, neighbor, signed_in("admin")],
    chaperones: [trip.bo, demoted],
  }
}

fn Trial.for_adults<T: Owned>(self, sender: Person, call: ExportCall<T>) -> T {
  expect anonymous().post_call(call).status() == 401
  for outsider in @outsiders {
    reply = outsider.post_call(call)
    expect reply.status() == 404
    expect reply.text_at("message") == "You aren't on this trip, or it has been deleted."
  }

  sender.client.send(call)
}

fn Trial.for_organizers<T: Owned>(self, call: ExportCall<T>) -> T {
  for chaperone in @chaperones {
    reply = chaperone.client.post_call(call)
    expect reply.status() == 403 and reply.text_at("message") == only_organizers
  }

  @for_adults(@trip.ann, call)
}

test "only a present organizer lets someone in or turns them away" {
  play(() => {
    var trial = new_trial()
    trial.outsiders.push(joined("newcomer"))
    trip = trial.trip

    // Each outsider asks in turn, so the removed organizer also tries to let themselves back in.
    while trial.outsiders.last() is some(applicant) {
      id = apply(trip.ann.client, trip.id, applicant)
      _ = trial.for_organizers(Server.invitations.queue(trip.id))
      _ = trial.for_adults(trip.bo, Server.board.current(trip.id))
      trial.for_organizers(Server.invitations.turn_away(trip.id, id))
      _ = apply(trip.ann.client, trip.id, applicant)
      trial.for_organizers(Server.invitations.let_in(trip.id, id))
      expect not applicant.send(Server.trips.one(trip.id)).is_organizer
      _ = trial.outsiders.pop()
    }
  })
}

test "only a present organizer runs rolls, or changes the list, the team or the trip" {
  play(() => {
    trial = new_trial()
    trip = trial.trip
    ava = trip.pupil("Ava")
    _ = trial.for_organizers(Server.pupils.update(trip.id, ava.id, Edit.of(ava.details, inhaler)))
    _ = trial.for_organizers(Server.collectors.update(trip.id, ava.id, Edit.of("", "Sam Reed")))
    trial.for_organizers(trip.paste("Ben: alone"))
    trial.for_organizers(trip.take_off("Dee"))
    trial.for_organizers(trip.call_roll(1, "Gate"))
    for name in ["Ava", "Ben", "Cal"] { trip.bo.send(trip.tick(name)) }
    for call in [
      trip.complete_roll(1),
      trip.call_roll(2, "Lunch"),
      trip.end_roll_early(2),
      trip.list("Eve", trip.bo),
      Server.invitations.replace_link(trip.id),
      Server.team.set_role(trip.id, trip.cy.id, :organizer),
      Server.team.remove(trip.id, trip.cy.id),
    ] {
      trial.for_organizers(call)
    }

    details = trip.ann.client.send(Server.trips.one(trip.id)).details
    renaming = Edit.of(details, TripDetails { ..details, name: "Safari" })
    _ = trial.for_organizers(Server.trips.update(trip.id, renaming))
    trial.for_organizers(
      Server.trips.delete(Seen.of(trip.ann.client.send(Server.trips.one(trip.id))))
    )
  })
}

test "only an adult who is still on the trip sees it, or takes part in the day" {
  play(() => {
    trial = new_trial()
    trip = trial.trip
    ava = trip.pupil("Ava").id
    trip.allow("Dee", "alone")
    trial.for_adults(trip.cy, trip.sign_out("Dee", :alone))
    trial.for_adults(trip.cy, trip.take_back("Dee"))
    trip.ann.send(trip.call_roll(1, "Gate"))
    for is_ticked in [true, false] { trial.for_adults(trip.bo, trip.tick("Ava", is_ticked)) }
    for name in ["Ava", "Ben", "Cal"] { trial.for_adults(trip.bo, trip.offer(name, trip.cy)) }
    trial.for_adults(trip.cy, trip.accept("Ava"))
    trial.for_adults(trip.cy, trip.decline("Ben"))
    trial.for_adults(trip.bo, trip.withdraw("Cal"))
    trial.for_adults(trip.bo, Server.sightings.report(trip.id, ava))
    _ = trial.for_adults(trip.bo, Server.team.set_my_phone(trip.id, Edit.of("07700 900123", "1")))

    _ = trial.for_adults(trip.bo, Server.trips.one(trip.id))
    _ = trial.for_adults(trip.bo, Server.team.list(trip.id))
    _ = trial.for_adults(trip.bo, Server.board.current(trip.id))
    _ = trial.for_adults(trip.bo, Server.history.roll_page(trip.id, none))
    _ = trial.for_adults(trip.bo, Server.history.moves(trip.id, none))
    _ = trial.for_adults(trip.bo, Server.history.of_pupil(trip.id, ava, none))
  })
}
