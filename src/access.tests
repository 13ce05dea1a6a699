import calls { Edit, Seen }
import server/access_test { Customer }
import server/scenarios { TestClient, anonymous }
import server/two_worlds
import ./account { joined, signed_in }
import ./board { PupilCard }
import ./collectors
import ./handovers
import ./invitations
import ./main { play }
import ./people { invited }
import ./pupils { PupilDetails }
import ./rolls
import ./sign_outs
import ./team
import ./trips
import ./zoo { Person, Zoo, apply, inhaler, let_in, new_trip, zoo_trip, zoo_without_pupils }

// This fails if anyone can see or change a trip that they aren't on, or use what their role doesn't
// allow. It finds each export by itself. A trip's link is meant to work for whoever has it. It
// reports that it can't try let_in or rolls.call as everyone, and outsiders.tests does that.
test "each route keeps users apart" with scenarios {
  set_time_limit(5m)
  access_test.run(play, set_up_users, [
    :shared("/_calls/account/join"),
    :shared("/_calls/reset/*"),
    :shared_input("/_calls/invitations/open", "code"),
    :shared_input("/_calls/invitations/ask_to_join", "code"),
  ])
}

// The test above lets a `:shared` route send anything. This one plays a scene twice, changing only
// a secret, and fails if any route then sends an outsider something different. Copy it for each
// thing that your app hides, such as a private title or a bid.
test "only staff can tell what a member's email address is" with scenarios {
  set_time_limit(5m)
  two_worlds.run(play, worlds => {
    (admin, (bo, _)) = (signed_in("admin"), invited("bo"))
    _ = worlds.secretly_either(
      owner: admin,
      outsiders: [bo, anonymous()],
      () => admin.post_call(Server.people.invite("Ann", "ann@example.com", :member)),
      () => admin.post_call(Server.people.invite("Ann", "amy@example.com", :member)),
    )

    // Bo has a trip of his own, so that the roll routes do more than refuse him.
    trip_id = new_trip(bo, "Farm")
    bo.send(Server.pupils.add(trip_id, "Ava", none))
    ava = bo.send(Server.board.current(trip_id)).pupils[0]
    for outsider in [bo, anonymous()] { pry(outsider, trip_id, ava) }
  })
}

test "a care note makes no difference to what another chaperone, a stranger or an admin is sent"
    with scenarios {
  set_time_limit(20m)
  two_worlds.run(play, worlds => {
    trip = zoo_trip()
    send_dee_home_and_back(trip)
    trip.ann.send(trip.call_roll(1, "Gate"))
    trip.bo.send(trip.tick("Ava"))
    trip.bo.send(trip.offer("Ava", trip.ann))
    (ava, outsiders) = (trip.pupil("Ava"), [trip.cy.client, invited("mal").0, signed_in("admin")])
    other_note = PupilDetails { ..inhaler, care_note: "No nuts" }
    _ = worlds.secretly_either(
      owner: trip.ann.client,
      outsiders: outsiders,
      () => trip.ann.client.post_call(
        Server.pupils.update(trip.id, ava.id, Edit.of(ava.details, inhaler))
      ),
      () => trip.ann.client.post_call(
        Server.pupils.update(trip.id, ava.id, Edit.of(ava.details, other_note))
      ),
    )

    for outsider in outsiders { pry(outsider, trip.id, ava) }
  })
}

test "who may collect a pupil makes no difference to what another chaperone or a stranger is sent"
    with scenarios {
  set_time_limit(20m)
  two_worlds.run(play, worlds => {
    trip = zoo_trip()
    send_dee_home_and_back(trip)
    trip.ann.send(trip.call_roll(1, "Gate"))
    trip.bo.send(trip.tick("Ava"))
    trip.bo.send(trip.offer("Ava", trip.ann))
    trip.ann.send(trip.end_roll_early(1))
    (ava, outsiders) = (trip.pupil("Ava"), [trip.cy.client, invited("mal").0])
    _ = worlds.secretly_either(
      owner: trip.ann.client,
      outsiders: outsiders,
      () => trip.ann.client.post_call(
        Server.collectors.update(trip.id, ava.id, Edit.of("", "Sam Reed"))
      ),
      () => trip.ann.client.post_call(
        Server.collectors.update(trip.id, ava.id, Edit.of("", "Jo Reed, alone"))
      ),
    )

    for outsider in outsiders { pry(outsider, trip.id, ava) }
  })
}

test "an organizer who has been removed can't tell that a roll has been called" with scenarios {
  set_time_limit(5m)
  two_worlds.run(play, worlds => {
    trip = zoo_without_pupils()
    trip.ann.send(trip.list("Ava", trip.bo))
    trip.ann.send(Server.team.set_role(trip.id, trip.cy.id, :organizer))
    trip.ann.send(Server.team.remove(trip.id, trip.cy.id))
    _ = invited("clerk")  // This gives two_worlds a reset.set_password to copy.
    _ = worlds.secretly(
      owner: trip.ann.client,
      outsiders: [trip.cy.client],
      () => trip.ann.client.post_call(trip.call_roll(1, "Gate")),
    )

    pry(trip.cy.client, trip.id, trip.pupil("Ava"))
  })
}

// This gives two_worlds a take-back to copy.
fn send_dee_home_and_back(trip: Zoo) {
  trip.ann.send(trip.paste("Dee: alone"))
  trip.cy.send(trip.sign_out("Dee", :alone))
  trip.cy.send(trip.take_back("Dee"))
}

// two_worlds can't make up arguments for these, but it compares the replies to a scene's own calls.
fn pry(outsider: TestClient, trip_id: Str, pupil: PupilCard) {
  for number in [1, 2] {
    for call in [
      Server.rolls.call(trip_id, number, "Gate"),
      Server.rolls.set_ticked(pupil.id, trip_id, number, true),
      Server.rolls.set_ticked(pupil.id, trip_id, number, false),
      Server.rolls.complete(trip_id, number),
      Server.rolls.end_early(trip_id, number),
    ] {
      _ = outsider.post_call(call)
    }
  }

  handover_id = pupil.handover?.id else ""
  for call in [
    Server.handovers.accept(trip_id, pupil.id, handover_id),
    Server.handovers.decline(trip_id, pupil.id, handover_id),
    Server.handovers.withdraw(trip_id, pupil.id, handover_id),
    Server.pupils.take_off(trip_id, pupil.id, Seen.of(pupil.adult.id), "Off sick"),
    Server.team.set_role(trip_id, pupil.adult.id, :organizer),
    Server.collectors.paste(trip_id, "Ava: Sam Reed"),
    Server.sign_outs.sign_out(trip_id, pupil.id, :person("Sam Reed")),
    Server.sign_outs.take_back(trip_id, pupil.id, ""),
  ] {
    _ = outsider.post_call(call)
  }

  // An edit is compared with what's saved, so these guess at the care note and the collectors.
  _ = outsider.post_call(Server.collectors.update(trip_id, pupil.id, Edit.of("Sam Reed", "")))
  _ = outsider.post_call(Server.pupils.update(trip_id, pupil.id, Edit.of(inhaler, pupil.details)))
}

test "the site's admin sees nothing of a trip that they aren't on" with scenarios {
  play(() => {
    (trip, admin) = (zoo_trip(), signed_in("admin"))
    expect admin.send(Server.board.current(trip.id)) fails e and e.kind is :not_found
    expect admin.send(Server.trips.mine()).is_empty()
  })
}

// List what a lower role may use after `except`, so that a route that's added later is refused too.
const only_for_admins = """
  /_calls/people/* except /_calls/people/list /_calls/people/invite /_calls/people/withdraw
  /_calls/people/set_disabled
  """

const only_for_organizers = """
  /_calls/pupils/* /_calls/rolls/* /_calls/trips/* /_calls/invitations/* /_calls/team/set_role
  /_calls/collectors/*
  except /_calls/rolls/set_ticked /_calls/trips/mine /_calls/trips/one /_calls/trips/create
  /_calls/invitations/open /_calls/invitations/ask_to_join
  """

// This is called for each of two schools, on one server. If the test can't make an export work, it
// prints a line to add here, and a release waits for that.
fn set_up_users(name: Str) -> Customer {
  (trip, signed_out, admin) =
    (zoo_trip(surname: "-{name}"), joined("old-{name}"), signed_in("admin"))
  expect signed_out.post("/_calls/sign_out", "").status() == 204
  (clerk, _) = invited("clerk-{name}", :staff)
  disabled = let_in(trip.ann.client, trip.id, invited("left-{name}", :staff).0)
  removed = let_in(trip.ann.client, trip.id, joined("removed-{name}"))
  for person in [trip.cy, disabled, removed] {
    trip.ann.send(Server.team.set_role(trip.id, person.id, :organizer))
  }

  // The test has the admin try each route. With no example of this one to copy, it disables Ann,
  // whose later calls then all get 401.
  admin.send(Server.people.set_disabled(invited("spare-{name}").1, true))
  play_a_morning(trip, name)
  Customer {
    people: [trip.ann.client, trip.bo.client, trip.cy.client],
    staff: [copy admin, copy clerk],  // They may see every account.
    staff_only: ["/_calls/people/*"],
    refused: [
      (signed_out, "/_calls/account/my_name"),
      (clerk, only_for_admins),
      (trip.bo.client, only_for_organizers),
    ],
    leavers: [
      (disabled.client, admin.new_call(Server.people.set_disabled(disabled.id, true))),
      (removed.client, trip.ann.client.new_call(Server.team.remove(trip.id, removed.id))),
    ],
  }
}

// This makes the calls that the test couldn't find arguments for by itself.
fn play_a_morning(trip: Zoo, name: Str) {
  trip.ann.send(trip.paste("Ben: alone"))
  trip.bo.send(trip.sign_out("Ben", :alone))
  trip.ann.send(trip.call_roll(1, "Gate of {name}"))
  trip.bo.send(trip.take_back("Ben"))
  trip.cy.send(trip.tick("Dee"))
  for child in ["Ava", "Ben", "Cal"] {
    trip.bo.send(trip.tick(child))
    trip.bo.send(trip.offer(child, trip.cy))
  }

  trip.cy.send(trip.accept("Ava"))
  trip.cy.send(trip.decline("Ben"))
  trip.bo.send(trip.withdraw("Cal"))
  trip.bo.send(trip.offer("Cal", trip.ann))

  // The rest only work once. Bo and the leavers only try those that come after the last mention of
  // them, and the board mentions everyone, so it's read first.
  (ava, taking_off) = (trip.pupil("Ava"), trip.take_off("Dee"))
  signing_out = trip.sign_out("Ava", :alone)
  described = Edit.of(ava.details, PupilDetails { ..inhaler, description: "Badge of {name}" })
  _ = let_in(trip.ann.client, trip.id, joined("late-{name}"))
  stranger_id = apply(trip.ann.client, trip.id, joined("stranger-{name}"))
  trip.ann.send(Server.invitations.turn_away(trip.id, stranger_id))
  _ = trip.ann.client.send(Server.pupils.update(trip.id, ava.id, described))
  trip.ann.send(trip.paste("Ava: Father of {name}, alone"))
  trip.ann.send(trip.complete_roll(1))
  trip.ann.send(taking_off)
  trip.cy.send(signing_out)
  trip.ann.send(trip.call_roll(2, "Lunch"))
  trip.ann.send(trip.end_roll_early(2))
  trip.ann.send(trip.call_roll(3, "Coach"))
}
