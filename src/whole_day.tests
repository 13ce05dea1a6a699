// Three adults press buttons in any order, and a plain model of the brief says which presses should
// work and what the board should then show. The rules alone would be content if all were refused.
import server/scenarios
import ./handovers
import ./main { play }
import ./rolls
import ./sightings
import ./zoo { Person, Zoo, zoo_without_pupils }
import ./pupils

type Grownup = ann | bo | cy
type Child = ava | ben
type Press = offer(Grownup) | accept | decline | withdraw | tick | untick | report | call | complete

data Record { adult: Grownup, receiver: Grownup? = none, ticked_by: Grownup? = none }
data Model { children: List<Record>, roll: Int = 1, is_open: Bool = true }

// Returns whether the press should work.
fn Model.apply(edit self, who: Grownup, press: Press, child: Child) -> Bool {
  was = copy @children[Int(child)]
  may_offer = who == was.adult or who is :ann
  is_allowed = match press {
    :offer(to) => may_offer and was.receiver is none and to != was.adult
    :accept | :decline => was.receiver == who
    :withdraw => may_offer and was.receiver is not none
    :tick => @is_open and who == was.adult
    :untick => @is_open and (was.ticked_by is none or who == was.adult or was.ticked_by == who)
    :report => true
    :call => who is :ann
    :complete => who is :ann and @is_open and @children.all(it => it.ticked_by is not none)
  }

  if not is_allowed { return false }
  at = Int(child)
  match press {
    :offer(to) => @children[at].receiver = to
    :accept => @children[at] = Record { adult: who, ticked_by: was.ticked_by }
    :decline | :withdraw => @children[at].receiver = none
    :tick => @children[at].ticked_by = was.ticked_by else who
    :untick => @children[at].ticked_by = none
    :report => {}
    :call => {
      (@roll, @is_open) = (@roll + 1, true)
      for edit record in @children { record.ticked_by = none }
    }
    :complete => @is_open = false
  }

  true
}

// Returns the status of the server's reply.
fn send(trip: Zoo, who: Grownup, press: Press, child: Child) -> Int {
  people = [trip.ann, trip.bo, trip.cy]
  (card, number) = (trip.pupil(child.name), trip.roll().number)
  handover_id = card.handover?.id else ""
  request = match press {
    :offer(to) => trip.offer(child.name, people[Int(to)])
    :accept => Server.handovers.accept(trip.id, card.id, handover_id)
    :decline => Server.handovers.decline(trip.id, card.id, handover_id)
    :withdraw => Server.handovers.withdraw(trip.id, card.id, handover_id)
    :tick | :untick => Server.rolls.set_ticked(card.id, trip.id, number, press is :tick)
    :report => Server.sightings.report(trip.id, card.id)
    :call => Server.rolls.call(trip.id, number + 1, "")
    :complete => Server.rolls.complete(trip.id, number)
  }

  people[Int(who)].client.post_call(request).status()
}

fn expect_board_matches(trip: Zoo, model: Model) {
  board = trip.board(trip.ann)
  expect (board.roll?.outcome == :open) == model.is_open
  for i, record in model.children {
    card = board.pupils[i]
    expect card.adult.name.lower_ascii() == record.adult.name
    expect (card.handover?.receiver.name else "").lower_ascii() == (record.receiver?.name else "")
    expect (card.ticked_by?.name else "").lower_ascii() == (record.ticked_by?.name else "")
    expect card.is_uncounted == (record.ticked_by is none)
  }
}

test "the server does just what the brief says, whatever is pressed" (
  steps: List<(Grownup, Press, Child)>,
) with scenarios {
  set_time_limit(5m)
  play(() => {
    trip = zoo_without_pupils()
    trip.ann.send(Server.pupils.add(trip.id, "ava\nben", trip.bo.id))
    trip.ann.send(Server.rolls.call(trip.id, 1, ""))
    var model = Model { children: List.filled(2, Record { adult: :bo }) }
    for (first, press, child) in steps {
      // Most presses are refused, so each adult tries in turn until one gets somewhere.
      for turn in 0..3 {
        who = Grownup.all[(Int(first) + turn) % 3]
        (status, should_work) = (send(trip, who, press, child), model.apply(who, press, child))
        expect if should_work { status == 200 } else { status is 400 | 403 }
        if should_work { break }
      }

      expect_board_matches(trip, model)
    }
  })
}
