import server/rules as callers
import server/saved_state
import server/scenarios { kill, main_host, start }
import ./main { play }
import ./state { database }
import ./zoo { Zoo, inhaler, only_organizers, zoo_trip, zoo_without_pupils }

with scenarios

test "a list with a mistake in it adds nobody, and the refusal says what's wrong" {
  play(() => {
    trip = zoo_trip()
    mistakes: List<(Text, Text)> = [
      (" \n", "Enter at least one name."),
      ("Eve\nAVA", "Two pupils would be called AVA. Add an initial to tell them apart."),
      ("Zoë\nZOË", "Two pupils would be called ZOË. Add an initial to tell them apart."),
      (
        "Eve, ".repeat(20),
        "“Eve, Eve, Eve, Eve, …” is too long. Put each name on a line of its own.",
      ),
      (List.filled_by(497, n => "Pupil {n}").join("\n"), "A trip can have up to 500 pupils."),
    ]

    for (names, message) in mistakes { expect trip.ann.refusal(trip.share_out(names)) == message }

    expect trip.ann.refusal(Server.pupils.add(trip.id, "Eve", "nobody"))
      == "That adult is no longer on the trip."
    expect trip.who_has_whom() == "Ava: Bo, Ben: Bo, Cal: Bo, Dee: Cy"
  })
}

test "sharing out fills the smallest groups first" {
  play(() => {
    trip = zoo_trip()
    trip.ann.send(trip.share_out("Eve\nFin\nGus\nHal\nIda"))
    expect trip.board(trip.ann).adults.map(it => it.pupil_count) == [3, 3, 3]
  })
}

test "a chaperone can't change the list" {
  play(() => {
    trip = zoo_trip()
    ava = trip.pupil("Ava")
    expect trip.bo.refusal(trip.list("Eve", trip.bo)) == only_organizers
    expect trip.bo.refusal(trip.take_off("Ava")) == only_organizers
    expect trip.bo.client.send(
      Server.pupils.update(trip.id, ava.id, Edit.of(ava.details, inhaler))
    ) fails e and e.message == only_organizers
  })
}

test "a care note is only for organizers and the pupil's own adult" {
  play(() => {
    trip = zoo_trip()
    trip.describe("Ava", inhaler)
    for reader in [trip.ann, trip.bo] { expect trip.board(reader).pupils[0].details == inhaler }
    expect trip.board(trip.cy).pupils[0].details == PupilDetails { ..inhaler, care_note: "" }
  })
}

// Lists a pupil with Bo while the server is stopped, as a release that allowed the name would have.
fn list_unchecked(trip: Zoo, name: PupilName) {
  kill()
  main_host().run_function(() => {
    with saved_state.Store = database.open(state.store_options) {
      database.change(callers.no_caller(), (db, tx) => {
        saved_state.act_as(edit tx, trip.ann.id)
        pupil_id = tx.new_id()
        db.pupils.insert((trip.id, pupil_id), Pupil { adult_id: trip.bo.id })
        db.profiles.insert((trip.id, pupil_id), Private(trip.id, Profile { name }))
      })
    }
  })

  start([])
}

test "look-alikes whom an earlier release listed are still ticked, handed over and edited" {
  play(() => {
    trip = zoo_without_pupils()
    names: List<PupilName> = ["'Alia Khan", "\u{2018}Alia Khan"]
    for name in names { list_unchecked(trip, name) }
    trip.ann.send(trip.call_roll(1, "Gate"))
    for at, name in names {
      trip.bo.send(trip.tick(name))
      expect trip.roll().counted == at + 1
      trip.bo.send(trip.offer(name, trip.cy))
      trip.cy.send(trip.accept(name))
      trip.describe(name, PupilDetails { name, description: "", care_note: "Note" })
      trip.allow(name, "Mum {at}")
    }

    expect names.map(name => trip.entries(name)) == ["Mum 0", "Mum 1"]
    expect trip.board(trip.cy).pupils.map(it => (it.adult.name, it.details.care_note))
      == [("Cy", "Note"), ("Cy", "Note")]
    expect trip.ann.refusal(trip.paste("'Alia Khan: alone"))
      == "Line 1: Two pupils are called 'Alia Khan. Use their own pages."
  })
}
