// Three adults press buttons in any order, and a plain model of the brief says which presses should
// work and what the board should then show. The rules alone would be content if all were refused.
import calls { Edit, ExportCall }
import tasks
import server/scenarios { Call }
import ../share/collecting
import ./account
import ./board { Who }
import ./handovers
import ./main { play }
import ./rolls { Outcome }
import ./sightings
import ./sign_outs
import ./zoo { Person, Zoo, zoo_without_pupils }

// ## What can be pressed

type Grownup = ann | bo | cy
type Child = ava | ben

type Press =
  | offer(Grownup)
  | accept
  | decline
  | withdraw
  | tick
  | untick
  | report
  | call
  | complete
  | end_early
  | gate(GatePress)
  | change_name(Name)

// Each adult begins with the name that's in their place, and may take any of them.
type Name = Int where 0 <= it < 3

const names: List<Text> = ["Ann", "Bo", "Cy"]

type GatePress = allow(Ways) | sign_out(Way) | take_back

table Way | entry: Str | wording: Str {
  sam     | "Sam"      | "to Sam"
  alone   | "alone"    | "to go home alone"
}

// Whether each Way is allowed.
type Ways = [Bool; 2]

fn entries(ways: Ways) -> Text {
  Way.all.filter(way => ways[Int(way)]).map(way => way.entry).join("\n")
}

// ## The model
// It's written from the brief and NOTES.md, and shares no code with the server.

// `roll` is set if they saw the child to tick them.
data Sighting { adult: Grownup, roll: Int? = none }

data Record {
  adult: Grownup,
  receiver: Grownup? = none,
  offers: Int = 0,
  ticked_by: Grownup? = none,
  sightings: List<Sighting> = [],
  ways: Ways = [true, true],
  sign_outs: Int = 0,
  was_missed: Bool = false,  // when the latest roll ended
}

// A child who has gone home, with the name that their adult had then.
data Departure { child: Child, way: Way, adult_name: Text }

fn Departure.line(self) -> Text { "{@adult_name} signed {@child.name} out {@way.wording}" }

data Model {
  children: List<Record>,
  at_home: List<Departure> = [],  // The newest comes first.
  names: List<Text> = names,
  caller: Text = "Ann",  // as she was named when she called the latest roll
  roll: Int = 1,
  is_open: Bool = true,
}

fn Model.is_listed(self, child: Child) -> Bool { @at_home.all(it => it.child != child) }

fn Model.is_uncounted(self, child: Child) -> Bool {
  record = @children[Int(child)]
  if @is_open { @is_listed(child) and record.ticked_by is none } else { record.was_missed }
}

// Returns whether the press should work.
fn Model.apply(edit self, who: Grownup, press: Press, child: Child) -> Bool {
  was = copy @children[Int(child)]
  is_listed = @is_listed(child)
  may_offer = is_listed and (who == was.adult or who is :ann)
  is_allowed = match press {
    :offer(to) => may_offer and was.receiver is none and to != was.adult
    :accept | :decline => was.receiver == who
    :withdraw => may_offer and was.receiver is not none
    :tick => @is_open and is_listed and who == was.adult
    :untick => @is_open and (was.ticked_by is none or who == was.adult or was.ticked_by == who)
    :report => is_listed
    :call => who is :ann and Child.all.any(it => @is_listed(it))
    :complete => who is :ann and @is_open and not Child.all.any(it => @is_uncounted(it))
    :end_early => who is :ann and @is_open
    :gate(:allow(_)) => who is :ann and is_listed
    :gate(:sign_out(way)) => is_listed
      and who == was.adult
      and not @is_open
      and was.receiver is none
      and was.ways[Int(way)]
    :gate(:take_back) => not is_listed and (who == was.adult or who is :ann)
    :change_name(_) => true
  }

  if not is_allowed { return false }
  at = Int(child)
  match press {
    :offer(to) => @children[at] = Record { ..was, receiver: to, offers: was.offers + 1 }
    :accept => {
      @children[at] = Record { ..was, adult: who, receiver: none }
      @children[at].sightings.push(Sighting { adult: who })
    }
    :decline | :withdraw => @children[at].receiver = none
    :tick => if was.ticked_by is none {
      @children[at].ticked_by = who
      @children[at].sightings.push(Sighting { adult: who, roll: @roll })
    }
    :untick => {
      sightings = was.sightings.filter(it => it.roll != @roll)
      @children[at] = Record { ..was, ticked_by: none, sightings }
    }
    :report => @children[at].sightings.push(Sighting { adult: who })
    :call => {
      (@roll, @is_open, @caller) = (@roll + 1, true, @names[Int(who)])
      for edit record in @children { record.ticked_by = none }
    }
    :complete | :end_early => {
      for it in Child.all { @children[Int(it)].was_missed = @is_uncounted(it) }
      @is_open = false
    }
    :gate(:allow(ways)) => @children[at].ways = ways
    :gate(:sign_out(way)) => {
      @at_home.insert(0, Departure { child, way, adult_name: @names[Int(who)] })
      @children[at].sign_outs += 1
    }
    :gate(:take_back) => @at_home.retain(it => it.child != child)
    :change_name(name) => @names[Int(who)] = names[name]
  }

  true
}

// ## Pressing it on the server

fn person(trip: Zoo, who: Grownup) -> Person { [trip.ann, trip.bo, trip.cy][Int(who)] }

// The call that a screen would make just now.
fn call_for(trip: Zoo, who: Grownup, press: Press, child: Child) -> Call {
  sender = person(trip, who)
  now = trip.board(trip.ann)
  card = now.pupils.first_where(it => it.details.name == child.name)
  departure = now.gone_home.first_where(it => it.name == child.name)
  id = card?.id else (departure?.pupil_id else panic("they're one or the other"))
  number = now.roll?.number else panic("one has been called")
  handover_id = card?.handover?.id else ""
  sender.client.new_call(match press {
    :offer(to) => Server.handovers.offer(trip.id, card?.adult.id else "", person(trip, to).id, [id])
    :accept => Server.handovers.accept(trip.id, id, handover_id)
    :decline => Server.handovers.decline(trip.id, id, handover_id)
    :withdraw => Server.handovers.withdraw(trip.id, id, handover_id)
    :tick | :untick => Server.rolls.set_ticked(id, trip.id, number, press is :tick)
    :report => Server.sightings.report(trip.id, id)
    :call => trip.call_roll(number + 1)
    :complete => trip.complete_roll(number)
    :end_early => trip.end_roll_early(number)
    :gate(:allow(ways)) => trip.paste("{child.name}: {entries(ways).replace("\n", ", ")}")
    :gate(:sign_out(:sam)) => Server.sign_outs.sign_out(trip.id, id, :person("Sam"))
    :gate(:sign_out(:alone)) => Server.sign_outs.sign_out(trip.id, id, :alone)
    :gate(:take_back) => Server.sign_outs.take_back(trip.id, id, departure?.id else "")
    :change_name(name) =>
      return sender.client.new_call(Server.account.change_name(Edit.of(sender.name(), names[name])))
  })
}

// Returns whether the call worked. Only a pupil who has gone home can be missing.
fn send(call: Call, may_be_home: Bool) -> Bool {
  status = call.send().status()
  expect status is 200 | 400 | 403 or (status == 404 and may_be_home)
  status == 200
}

// ## What the board should show, and what it does

// What the board says of a child.
data Shown {
  adult: Grownup?,
  receiver: Grownup?,
  ticked_by: Grownup?,
  seen_by: Grownup?,
  is_uncounted: Bool,
  entries: Text,
}

// What the board says as a whole.
data Screen {
  roll: Int,
  outcome: Outcome,
  counted: Int,
  called_by: Text,
  children: List<Shown>,       // those who are listed
  gone_home: List<Text>,       // each one's line
  missed_at_home: List<Text>,  // the lines of those among them whom the roll missed
  adult_names: List<Text>,
}

fn Model.screen(self) -> Screen {
  counted = @children.count(it => it.ticked_by is not none)
  outcome: Outcome = if @is_open {
    :open
  } else if not @children.any(it => it.was_missed) {
    :complete
  } else {
    :incomplete
  }

  children = Child.all.filter(child => @is_listed(child)).map(child => {
    record = @children[Int(child)]
    Shown {
      adult: record.adult,
      receiver: record.receiver,
      ticked_by: record.ticked_by,
      seen_by: record.sightings.last()?.adult,
      is_uncounted: @is_uncounted(child),
      entries: entries(record.ways),
    }
  })

  missed = @at_home.filter(it => @is_uncounted(it.child)).sorted_by(it => Int(it.child))
  Screen {
    roll: @roll,
    outcome,
    counted,
    called_by: @caller,
    children,
    gone_home: @at_home.map(it => it.line()),
    missed_at_home: missed.map(it => it.line()),
    adult_names: @names,
  }
}

fn screen_of(trip: Zoo) -> Screen {
  now = trip.board(trip.ann)
  children = now.pupils.map(card => Shown {
    adult: grownup(trip, card.adult),
    receiver: grownup(trip, card.handover?.receiver),
    ticked_by: grownup(trip, card.ticked_by),
    seen_by: grownup(trip, card.last_seen?.adult),
    is_uncounted: card.is_uncounted,
    entries: collecting.as_typed(card.collectors else panic("Ann may read them")),
  })

  roll = now.roll else panic("one has been called")
  Screen {
    roll: roll.number,
    outcome: roll.outcome,
    counted: roll.counted,
    called_by: roll.called_by,
    children,
    gone_home: now.gone_home.map(it => it.line),
    missed_at_home: now.absentees.map(it => it.how_they_left),
    adult_names: now.adults.sorted_by(it => Int(with_id(trip, it.id))).map(it => it.name),
  }
}

fn with_id(trip: Zoo, id: Str) -> Grownup {
  Grownup.all.first_where(it => person(trip, it).id == id) else panic("nobody has that id")
}

fn grownup(trip: Zoo, shown: Who?) -> Grownup? {
  adult = try shown
  who = with_id(trip, adult.id)
  expect adult.name == person(trip, who).name()
  who
}

// ## One press at a time

// Bo has both children, who may go home either way, and the first roll is open.
fn start_day() -> (Zoo, Model) {
  trip = zoo_without_pupils()
  trip.ann.send(trip.list("ava\nben", trip.bo))
  trip.ann.send(trip.paste("ava: Sam, alone\nben: Sam, alone"))
  trip.ann.send(trip.call_roll(1))
  (trip, Model { children: List.filled(2, Record { adult: :bo }) })
}

// Most presses are refused, so each adult tries in turn until one gets somewhere.
fn in_turn_from(first: Grownup) -> List<Grownup> {
  List.filled_by(3, turn => Grownup.all[(Int(first) + turn) % 3])
}

data Step { who: Grownup, press: Press, child: Child }

test "the server does just what the brief says, whatever is pressed" (steps: List<Step>)
    with scenarios {
  set_time_limit(5m)
  press_in_turn(steps)
}

// At the gate, no roll is open to begin with, and two presses in three are about going home.
const end_roll = Step { who: :ann, press: :end_early, child: :ava }

data GateStep { who: Grownup, press: GatePress, child: Child }

fn GateStep.step(self) -> Step { Step { who: @who, press: :gate(@press), child: @child } }

fn mixed(other: Step, at_gate: [GateStep; 2]) -> [Step; 3] {
  [first, second] = at_gate
  [first.step(), other, second.step()]
}

test "at the gate, the server follows the rules for going home" (
  rounds: [(Step, [GateStep; 2]); 12],
) with scenarios {
  set_time_limit(5m)
  var steps: List<Step> = [end_roll]
  for (other, at_gate) in rounds { steps.extend(mixed(other, at_gate)) }
  press_in_turn(steps)
}

fn press_in_turn(steps: [Step]) {
  play(() => {
    (trip, morning) = start_day()
    var model = morning
    for step in steps {
      Step { who: first, press, child } = step
      for who in in_turn_from(first) {
        is_home = not model.is_listed(child)
        should_work = model.apply(who, press, child)
        expect send(call_for(trip, who, press, child), is_home) == should_work
        if should_work { break }
      }

      expect screen_of(trip) == model.screen()
    }
  })
}

// ## Three presses at once

const orders = [[0, 1, 2], [0, 2, 1], [1, 0, 2], [1, 2, 0], [2, 0, 1], [2, 1, 0]]

fn Model.allows(self, who: Grownup, press: Press, child: Child) -> Bool {
  var trial = copy self
  trial.apply(who, press, child)
}

// Whether what a press is about has changed since its screen showed `seen`.
fn Model.has_moved_on(self, seen: Model, who: Grownup, press: Press, child: Child) -> Bool {
  (now, was) = (@children[Int(child)], seen.children[Int(child)])
  match press {
    :offer(_) => now.adult != was.adult or not seen.is_listed(child)
    :accept | :decline | :withdraw => now.offers != was.offers
    :tick | :untick | :call | :complete | :end_early => @roll != seen.roll
    :gate(:take_back) => now.sign_outs != was.sign_outs
    :change_name(_) => @names[Int(who)] != seen.names[Int(who)]
    :report | :gate(_) => false
  }
}

// Returns the model after the presses in that order, or none if they'd have had other answers.
fn Model.after_race(self, presses: [Step], worked: [Bool], order: [Int]) -> Model? {
  var model = copy self
  for i in order {
    Step { who, press, child } = presses[i]
    should_work = not model.has_moved_on(self, who, press, child) and model.apply(who, press, child)
    if should_work != worked[i] { return none }
  }

  model
}

test "presses that are made at once act as if they'd come one at a time" (races: [[Step; 3]; 12])
    with scenarios {
  set_time_limit(5m)
  press_at_once(races)
}

test "presses at the gate that are made at once act as if they'd come one at a time" (
  rounds: [(Step, [GateStep; 2]); 12],
) with scenarios {
  set_time_limit(5m)
  var races: List<[Step; 3]> = [[end_roll; 3]]
  for (other, at_gate) in rounds { races.push(mixed(other, at_gate)) }
  press_at_once(races)
}

fn press_at_once(races: [[Step; 3]]) {
  play(() => {
    (trip, morning) = start_day()

    // Two orders can look the same, until a tick is taken back and uncovers an older sighting.
    var models: List<Model> = [morning]
    simulate(only: [], () => {
      for race in races {
        presses = race.map(step => {
          Step { who: first, press, child } = step
          who = in_turn_from(first).first_where(it => models[0].allows(it, press, child)) else first
          Step { who, press, child }
        })

        requests = presses.map(it => call_for(trip, it.who, it.press, it.child))
        may_be_home =
          not models[0].at_home.is_empty() or presses.any(it => it.press is :gate(:sign_out(_)))
        worked = tasks.map_index(3, i => send(requests[i], may_be_home))
        screen = screen_of(trip)
        var fitting = List<Model>()
        for model in models {
          for order in orders {
            next = model.after_race(presses, worked, order) else continue
            if next.screen() == screen and not fitting.has(next) { fitting.push(next) }
          }
        }

        expect not fitting.is_empty()
        models = fitting
      }
    })
  })
}
