// Three adults press buttons in any order, and a plain model of the brief says which presses should
// work and what the board should then show. The rules alone would be content if all were refused.
import calls { ExportCall }
import tasks
import server/scenarios
import ./board { Who }
import ./handovers
import ./main { play }
import ./pupils
import ./rolls { Outcome }
import ./sightings
import ./zoo { Person, Zoo, zoo_without_pupils }

type Grownup = ann | bo | cy
type Child = ava | ben

type Press =
  | offer(Grownup)
  | accept
  | decline
  | withdraw
  | tick
  | untick
  | report
  | call
  | complete
  | end_early

// `roll` is set if they saw the child to tick them.
data Sighting { adult: Grownup, roll: Int? = none }

data Record {
  adult: Grownup,
  receiver: Grownup? = none,
  offers: Int = 0,
  ticked_by: Grownup? = none,
  sightings: List<Sighting> = [],
}

data Model { children: List<Record>, roll: Int = 1, is_open: Bool = true }

// Returns whether the press should work.
fn Model.apply(edit self, who: Grownup, press: Press, child: Child) -> Bool {
  was = copy @children[Int(child)]
  may_offer = who == was.adult or who is :ann
  is_allowed = match press {
    :offer(to) => may_offer and was.receiver is none and to != was.adult
    :accept | :decline => was.receiver == who
    :withdraw => may_offer and was.receiver is not none
    :tick => @is_open and who == was.adult
    :untick => @is_open and (was.ticked_by is none or who == was.adult or was.ticked_by == who)
    :report => true
    :call => who is :ann
    :complete => who is :ann and @is_open and @children.all(it => it.ticked_by is not none)
    :end_early => who is :ann and @is_open
  }

  if not is_allowed { return false }
  at = Int(child)
  match press {
    :offer(to) => @children[at] = Record { ..was, receiver: to, offers: was.offers + 1 }
    :accept => {
      @children[at] = Record { ..was, adult: who, receiver: none }
      @children[at].sightings.push(Sighting { adult: who })
    }
    :decline | :withdraw => @children[at].receiver = none
    :tick => if was.ticked_by is none {
      @children[at].ticked_by = who
      @children[at].sightings.push(Sighting { adult: who, roll: @roll })
    }
    :untick => {
      sightings = was.sightings.filter(it => it.roll != @roll)
      @children[at] = Record { ..was, ticked_by: none, sightings }
    }
    :report => @children[at].sightings.push(Sighting { adult: who })
    :call => {
      (@roll, @is_open) = (@roll + 1, true)
      for edit record in @children { record.ticked_by = none }
    }
    :complete | :end_early => @is_open = false
  }

  true
}

fn person(trip: Zoo, who: Grownup) -> Person { [trip.ann, trip.bo, trip.cy][Int(who)] }

// The call that a screen would make just now.
fn call_for(trip: Zoo, press: Press, child: Child) -> ExportCall<()> {
  (card, number) = (trip.pupil(child.name), trip.roll().number)
  handover_id = card.handover?.id else ""
  match press {
    :offer(to) => trip.offer(child.name, person(trip, to))
    :accept => Server.handovers.accept(trip.id, card.id, handover_id)
    :decline => Server.handovers.decline(trip.id, card.id, handover_id)
    :withdraw => Server.handovers.withdraw(trip.id, card.id, handover_id)
    :tick | :untick => Server.rolls.set_ticked(card.id, trip.id, number, press is :tick)
    :report => Server.sightings.report(trip.id, card.id)
    :call => Server.rolls.call(trip.id, number + 1, "")
    :complete => Server.rolls.complete(trip.id, number)
    :end_early => Server.rolls.end_early(trip.id, number)
  }
}

// Returns whether the call worked.
fn send(trip: Zoo, who: Grownup, call: ExportCall<()>) -> Bool {
  status = person(trip, who).client.post_call(call).status()
  expect status is 200 | 400 | 403
  status == 200
}

// What the board says of a child.
data Shown {
  adult: Grownup?,
  receiver: Grownup?,
  ticked_by: Grownup?,
  seen_by: Grownup?,
  is_uncounted: Bool,
}

// The roll's number, its outcome and its count, and then the children.
type Screen = (Int, Outcome, Int, List<Shown>)

fn Model.screen(self) -> Screen {
  counted = @children.count(it => it.ticked_by is not none)
  outcome: Outcome = if @is_open {
    :open
  } else if counted == @children.size {
    :complete
  } else {
    :incomplete
  }

  children = @children.map(record => Shown {
    adult: record.adult,
    receiver: record.receiver,
    ticked_by: record.ticked_by,
    seen_by: record.sightings.last()?.adult,
    is_uncounted: record.ticked_by is none,
  })

  (@roll, outcome, counted, children)
}

fn screen_of(trip: Zoo) -> Screen {
  children = trip.board(trip.ann).pupils.map(card => Shown {
    adult: grownup(card.adult),
    receiver: grownup(card.handover?.receiver),
    ticked_by: grownup(card.ticked_by),
    seen_by: grownup(card.last_seen?.adult),
    is_uncounted: card.is_uncounted,
  })

  roll = trip.roll()
  (roll.number, roll.outcome, roll.counted, children)
}

fn grownup(shown: Who?) -> Grownup? {
  shown.map(it => Grownup.from_name(it.name.lower_ascii()) else panic("nobody has that name"))
}

// Bo has both children, and the first roll is open.
fn start_day() -> (Zoo, Model) {
  trip = zoo_without_pupils()
  trip.ann.send(Server.pupils.add(trip.id, "ava\nben", trip.bo.id))
  trip.ann.send(Server.rolls.call(trip.id, 1, ""))
  (trip, Model { children: List.filled(2, Record { adult: :bo }) })
}

// Most presses are refused, so each adult tries in turn until one gets somewhere.
fn in_turn_from(first: Grownup) -> List<Grownup> {
  List.filled_by(3, turn => Grownup.all[(Int(first) + turn) % 3])
}

type Step = (Grownup, Press, Child)

test "the server does just what the brief says, whatever is pressed" (steps: List<Step>)
    with scenarios {
  set_time_limit(5m)
  play(() => {
    (trip, morning) = start_day()
    var model = morning
    for (first, press, child) in steps {
      for who in in_turn_from(first) {
        should_work = model.apply(who, press, child)
        expect send(trip, who, call_for(trip, press, child)) == should_work
        if should_work { break }
      }

      expect screen_of(trip) == model.screen()
    }
  })
}

// ## Three presses at once

const orders = [[0, 1, 2], [0, 2, 1], [1, 0, 2], [1, 2, 0], [2, 0, 1], [2, 1, 0]]

fn Model.allows(self, who: Grownup, press: Press, child: Child) -> Bool {
  var trial = copy self
  trial.apply(who, press, child)
}

// Whether what a press is about has changed since its screen showed `seen`.
fn Model.has_moved_on(self, seen: Model, press: Press, child: Child) -> Bool {
  (now, was) = (@children[Int(child)], seen.children[Int(child)])
  match press {
    :offer(_) => now.adult != was.adult
    :accept | :decline | :withdraw => now.offers != was.offers
    :tick | :untick | :call | :complete | :end_early => @roll != seen.roll
    :report => false
  }
}

// Returns the model after the presses in that order, or none if they'd have had other answers.
fn Model.after_race(self, presses: [Step], worked: [Bool], order: [Int]) -> Model? {
  var model = copy self
  for i in order {
    (who, press, child) = presses[i]
    should_work = not model.has_moved_on(self, press, child) and model.apply(who, press, child)
    if should_work != worked[i] { return none }
  }

  model
}

test "presses that are made at once act as if they'd come one at a time" (races: [[Step; 3]; 12])
    with scenarios {
  set_time_limit(5m)
  play(() => {
    (trip, morning) = start_day()

    // Two orders can look the same, until a tick is taken back and uncovers an older sighting.
    var models: List<Model> = [morning]
    simulate(only: [], () => {
      for race in races {
        presses = race.map(((first, press, child)) => {
          who = in_turn_from(first).first_where(it => models[0].allows(it, press, child)) else first
          (who, press, child)
        })

        requests = presses.map(((_, press, child)) => call_for(trip, press, child))
        worked = tasks.map_index(3, i => send(trip, presses[i].0, requests[i]))
        screen = screen_of(trip)
        var fitting = List<Model>()
        for model in models {
          for order in orders {
            next = model.after_race(presses, worked, order) else continue
            if next.screen() == screen and not fitting.has(next) { fitting.push(next) }
          }
        }

        expect not fitting.is_empty()
        models = fitting
      }
    })
  })
}
