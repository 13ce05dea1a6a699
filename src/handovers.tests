import sim
import tasks
import server/scenarios { kill, start }
import ./main { play }
import ./team
import ./zoo { inhaler, zoo_trip }

with scenarios

test "a pupil stays with the giver until the receiver accepts, and nobody else can" {
  play(() => {
    trip = zoo_trip()
    trip.bo.send(trip.offer("Ava", trip.cy))
    for person in [trip.ann, trip.bo] {
      for answer in [trip.accept("Ava"), trip.decline("Ava")] {
        expect person.refusal(answer)
          .starts_with("Only the adult who was offered a pupil can answer.")
      }
    }

    expect trip.pupil("Ava").adult.name == "Bo"
    trip.cy.send(trip.accept("Ava"))
    expect trip.who_has_whom() == "Ava: Cy, Ben: Bo, Cal: Bo, Dee: Cy"
    expect trip.pupil("Ava").handover is none
  })
}

test "a chaperone can't take another's pupil, but an organizer can offer any, even to themselves" {
  play(() => {
    trip = zoo_trip()
    refusal = "Only a pupil's own adult or an organizer can do that. Ava is with Bo."
    expect trip.cy.refusal(trip.offer("Ava", trip.cy)) == refusal
    trip.ann.send(trip.offer("Ava", trip.ann))
    expect trip.cy.refusal(trip.withdraw("Ava")) == refusal
    trip.ann.send(trip.accept("Ava"))
    expect trip.pupil("Ava").adult.name == "Ann"
  })
}

test "an offer that has ended can't be accepted, even if the same one has been made again" {
  play(() => {
    trip = zoo_trip()
    trip.bo.send(trip.offer("Ava", trip.cy))
    late_acceptance = trip.accept("Ava")
    if each(true, false) {
      trip.bo.send(trip.withdraw("Ava"))
    } else {
      trip.cy.send(trip.decline("Ava"))
    }

    refusal = "That handover is no longer open. Ava is with Bo."
    expect trip.cy.refusal(late_acceptance) == refusal
    trip.bo.send(trip.offer("Ava", trip.cy))
    expect trip.cy.refusal(late_acceptance) == refusal
  })
}

test "an offer that makes no sense is refused, with the reason" {
  play(() => {
    trip = zoo_trip()
    (ava, ben) = (trip.pupil("Ava").id, trip.pupil("Ben").id)
    stale_offer = trip.offer("Ben", trip.ann)
    expect trip.bo.refusal(trip.offer("Ava", trip.bo)) == "Ava is already with Bo."
    expect trip.bo.refusal(Server.handovers.offer(trip.id, trip.bo.id, "nobody", [ava]))
      == "That adult is no longer on the trip."
    expect trip.bo.refusal(Server.handovers.offer(trip.id, trip.bo.id, trip.cy.id, []))
      == "Choose at least one pupil."

    trip.bo.send(trip.offer("Ben", trip.cy))
    expect trip.bo.refusal(Server.handovers.offer(trip.id, trip.bo.id, trip.ann.id, [ava, ben]))
      == "Ben is already being handed to Cy."
    expect trip.pupil("Ava").handover is none
    trip.cy.send(trip.accept("Ben"))
    expect trip.ann.refusal(stale_offer) == "Ben has just moved to Cy."
  })
}

test "neither the pupil nor the receiver can be removed in the middle of a handover" {
  play(() => {
    trip = zoo_trip()
    trip.ann.send(trip.take_off("Dee"))
    trip.bo.send(trip.offer("Ava", trip.cy))
    taking_off = trip.take_off("Ava")
    expect trip.ann.refusal(taking_off) == "Ava is in the middle of a handover. Settle that first."
    expect trip.cy.refusal(Server.team.remove(trip.id, trip.cy.id))
      .starts_with("A pupil is being handed to Cy.")
    trip.cy.send(trip.accept("Ava"))
    expect trip.ann.refusal(taking_off).starts_with("Ava has just moved to another adult.")
  })
}

test "a care note follows its pupil" {
  play(() => {
    trip = zoo_trip()
    trip.describe("Ava", inhaler)
    trip.bo.send(trip.offer("Ava", trip.cy))
    expect trip.board(trip.cy).pupils[0].details == inhaler
    trip.cy.send(trip.accept("Ava"))
    expect trip.board(trip.bo).pupils[0].details.care_note == ""
  })
}

test "if one adult withdraws as the other accepts, just one succeeds, and has the pupil" (
  _order: sim.Seed,
) {
  set_time_limit(5m)
  play(() => {
    trip = zoo_trip()
    trip.bo.send(trip.offer("Ava", trip.cy))
    (rivals, answers) = ([trip.bo, trip.cy], [trip.withdraw("Ava"), trip.accept("Ava")])
    simulate(only: [], () => {
      replies = tasks.map_index(2, i => rivals[i].client.post_call(answers[i]))
      for i, reply in replies {
        expect (reply.status() == 200) == (trip.pupil("Ava").adult.id == rivals[i].id)
      }
    })
  })
}

test "an offer outlasts a restart, and its acceptance outlasts a crash or a failing disk" {
  play(() => {
    trip = zoo_trip()
    trip.bo.send(trip.offer("Ava", trip.cy))
    kill()
    start([])
    (cy, acceptance) = (trip.cy.client.with_header("idempotency-key", "once"), trip.accept("Ava"))
    _ = simulate(() => cy.post_call(acceptance))
    cy.send(acceptance)
    expect trip.who_has_whom() == "Ava: Cy, Ben: Bo, Cal: Bo, Dee: Cy"
  })
}
