// How the screens show the pupils whom the latest roll missed.
import test_tabs { BrowserTab, css }
import server/scenarios { wait }
import ./main { play }
import ./pupils { Reason }
import ./screens { everyone_was_ticked, my_group, not_yet_counted }
import ./team
import ./zoo { Zoo, zoo_at_the_gate, zoo_in_a_roll, zoo_without_pupils }

with scenarios, test_tabs

test "a roll that's ended early goes on showing who was missed" {
  play(() => {
    trip = zoo_in_a_roll()
    for name in ["Ava", "Ben", "Cal"] { trip.bo.send(trip.tick(name)) }
    (ann, cy) = (trip.open(trip.ann, "/everyone"), trip.open(trip.cy, "/everyone"))
    expect cy.count(css(".roll button")) == 0
    ann.click("End early")
    expect ann.is_visible("It will be recorded as incomplete, with 1 not counted.")
    ann.click("End as incomplete")
    wait(2s)
    expect cy.texts(css(".roll .badge, .total")) == ["Incomplete", "3 of 4 counted"]
    expect cy.texts(css(".uncounted li p")) == ["Dee with you"]
  })
}

test "an adult is told which of their own pupils an ended roll missed" {
  play(() => {
    trip = zoo_in_a_roll()
    trip.bo.send(trip.tick("Ava"))
    trip.cy.send(trip.tick("Dee"))
    trip.ann.send(trip.end_roll_early(1))
    (bo, cy, mark) = (trip.open(trip.bo), trip.open(trip.cy), "Not counted in roll 1")
    expect my_group(bo)
      == ["You have 3 pupils", "2 of yours weren't counted.", "Ava", "Ben", mark, "Cal", mark]
    expect my_group(cy) == ["You have 1 pupil", "Dee"]

    trip.bo.send(trip.offer("Cal", trip.cy))
    trip.cy.send(trip.accept("Cal"))
    trip.ann.send(trip.list("Fay", trip.bo))
    wait(2s)
    expect my_group(bo)
      == ["You have 3 pupils", "1 of yours wasn't counted.", "Ava", "Ben", mark, "Fay"]
    expect my_group(cy) == ["You have 2 pupils", "1 of yours wasn't counted.", "Cal", mark, "Dee"]

    trip.ann.send(trip.call_roll(2, "Lunch"))
    wait(2s)
    expect my_group(bo) == ["You have 3 pupils", "3 left. Tick each as you see them."]
    expect my_group(cy) == ["You have 2 pupils", "2 left. Tick each as you see them."]
  })
}

test "a pupil who was missed and one who was listed since are both sought, but only one is marked" {
  play(() => {
    trip = zoo_in_a_roll()
    for name in ["Ava", "Ben"] { trip.bo.send(trip.tick(name)) }
    trip.cy.send(trip.tick("Dee"))
    trip.ann.send(trip.end_roll_early(1))
    trip.ann.send(trip.list("Eve", trip.bo))

    bo = trip.open(trip.bo, "/everyone")
    expect bo.is_visible("3 of 4 counted") and bo.is_visible("1 listed since, and not yet counted")
    expect not_yet_counted(bo) == ["Not yet counted 2", "Cal with you", "Eve with you"]
    expect bo.texts(css(".group .missing, .group .ticked")) == ["Cal"]
    expect my_group(trip.open(trip.bo))[1..]
      == ["1 of yours wasn't counted.", "Ava", "Ben", "Cal", "Not counted in roll 1", "Eve"]
    for name in ["Cal", "Eve"] {
      expect trip.open(trip.bo, "/pupils/{trip.pupil(name).id}").is_visible("Not counted in roll 1")
    }
  })
}

test "a pupil whom a roll missed is still named once they've gone home, and when they're back" {
  play(() => {
    trip = zoo_at_the_gate()
    trip.bo.send(trip.sign_out("Ben", :alone))
    trip.ann.send(trip.call_roll(1, "Gate"))
    for name in ["Ava", "Cal"] { trip.bo.send(trip.tick(name)) }
    trip.cy.send(trip.tick("Dee"))
    (ann, bo) = (trip.open(trip.ann, "/everyone"), trip.open(trip.bo))
    for press in ["Going home", "Take back Ben's sign-out", "Take it back"] { bo.click(press) }
    wait(2s)
    expect ann.is_visible("3 of 4 counted") and not ann.is_visible("Complete the roll")

    trip.ann.send(trip.end_roll_early(1))
    trip.bo.send(trip.sign_out("Ben", :alone))
    wait(2s)
    expect not_yet_counted(ann)
      == ["Not yet counted", "Ben wasn't counted. Bo signed Ben out to go home alone"]
    expect ann.texts(css(".roll .badge, .total")) == ["Incomplete", "3 of 4 counted"]

    for press in ["Take back Ben's sign-out", "Take it back"] { bo.click(press) }
    expect my_group(trip.open(trip.bo))[1..]
      == ["1 of yours wasn't counted.", "Ava", "Ben", "Not counted in roll 1", "Cal"]
  })
}

// ## Pupils who are taken off the list after a roll

const dee_is_off_sick = "Dee wasn't counted. Ann took them off the list: Off sick"
const cal_is_at_the_dentist = "Cal wasn't counted. Ann took them off the list: Dentist"

fn tick_and_end_early(trip: Zoo, ticked: [Str]) {
  for name in ticked { trip.bo.send(trip.tick(name)) }
  trip.ann.send(trip.end_roll_early(1))
}

fn zoo_with_dee_off_sick() -> Zoo {
  trip = zoo_in_a_roll()
  tick_and_end_early(trip, ticked: ["Ava", "Ben", "Cal"])
  trip.ann.send(trip.take_off("Dee", reason: "Off sick"))
  trip
}

test "a pupil whom the roll missed is still named after being taken off the list" {
  play(() => {
    trip = zoo_in_a_roll()
    (ann, bo) = (trip.open(trip.ann, "/everyone"), trip.open(trip.bo, "/everyone"))
    tick_and_end_early(trip, ticked: ["Ava", "Ben", "Cal"])
    trip.ann.send(trip.take_off("Dee", reason: "Off sick"))
    wait(2s)
    for tab in [ann, bo] {
      expect tab.texts(css(".roll .badge, .total")) == ["Incomplete", "3 of 4 counted"]
      expect not_yet_counted(tab) == ["Not yet counted", dee_is_off_sick]
      expect tab.count(css(".uncounted .button")) == 0
    }

    expect trip.open(trip.bo, "/history").is_visible("Not counted: Dee")
  })
}

test "a pupil who is still being looked for comes first, and alone has a number and a phone" {
  play(() => {
    trip = zoo_in_a_roll()
    tick_and_end_early(trip, ticked: ["Ava", "Ben"])
    trip.ann.send(trip.take_off("Cal", reason: "Dentist"))
    bo = trip.open(trip.bo, "/everyone")
    expect bo.is_visible("2 of 4 counted")
    expect not_yet_counted(bo) == ["Not yet counted 1", "Dee with Cy", cal_is_at_the_dentist]
    expect bo.count(css(".uncounted .button")) == 1
    expect bo.name_of(css(".uncounted .button")) == "Call Cy"
  })
}

test "those who were taken off are in name order" {
  play(() => {
    trip = zoo_in_a_roll()
    tick_and_end_early(trip, ticked: ["Ava", "Ben"])
    trip.ann.send(trip.take_off("Dee", reason: "Off sick"))
    trip.ann.send(trip.take_off("Cal", reason: "Dentist"))
    expect not_yet_counted(trip.open(trip.bo, "/everyone"))
      == ["Not yet counted", cal_is_at_the_dentist, dee_is_off_sick]
  })
}

test "the line goes when the next roll is called" {
  play(() => {
    trip = zoo_with_dee_off_sick()
    ann = trip.open(trip.ann, "/everyone")
    trip.ann.send(trip.call_roll(2))
    wait(2s)
    expect not_yet_counted(ann)
      == ["Not yet counted 3", "Ava with Bo", "Ben with Bo", "Cal with Bo"]

    for name in ["Ava", "Ben", "Cal"] { trip.bo.send(trip.tick(name)) }
    trip.ann.send(trip.complete_roll(2))
    wait(2s)
    expect ann.is_visible("3 of 3 counted")
    expect not_yet_counted(ann) == ["Not yet counted", everyone_was_ticked]
  })
}

test "a pupil who was ticked, or listed after the roll, gets no line on being taken off" {
  play(() => {
    trip = zoo_in_a_roll()
    for name in ["Ava", "Ben", "Cal"] { trip.bo.send(trip.tick(name)) }
    trip.cy.send(trip.tick("Dee"))
    trip.ann.send(trip.complete_roll(1))
    trip.ann.send(trip.take_off("Dee"))
    trip.ann.send(trip.list("Eve", trip.cy))
    trip.ann.send(trip.take_off("Eve"))
    bo = trip.open(trip.bo, "/everyone")
    expect bo.texts(css(".roll .badge, .total")) == ["Complete", "4 of 4 counted"]
    expect not_yet_counted(bo) == ["Not yet counted", everyone_was_ticked]
  })
}

test "a pupil who is listed afresh is looked for, and their line stays" {
  play(() => {
    trip = zoo_with_dee_off_sick()
    trip.ann.send(trip.list("Dee", trip.bo))
    ann = trip.open(trip.ann, "/everyone")
    expect not_yet_counted(ann) == ["Not yet counted 1", "Dee with Bo", dee_is_off_sick]
    expect ann.is_visible("3 of 4 counted")
      and ann.is_visible("1 listed since, and not yet counted")
  })
}

test "the line still names an organizer who has left the trip" {
  play(() => {
    trip = zoo_in_a_roll()
    tick_and_end_early(trip, ticked: ["Ava", "Ben", "Cal"])
    trip.ann.send(Server.team.set_role(trip.id, trip.cy.id, :organizer))
    trip.cy.send(trip.take_off("Dee", reason: "Going home with me"))
    trip.ann.send(Server.team.remove(trip.id, trip.cy.id))
    expect not_yet_counted(trip.open(trip.bo, "/everyone"))
      == ["Not yet counted", "Dee wasn't counted. Cy took them off the list: Going home with me"]
  })
}

// ## Everyone, over any rolls
// Rolls miss any pupils, and the list then changes in any way. At each stage, a chaperone's open
// Everyone screen has to agree with a plain record of who was counted.

type Organizer = ann | cy

// They're in name order, which isn't the order of their bytes.
table Child | full_name: Str {
  ava       | "ava"
  emile     | "Émile"
  zoe       | "Zoe"
}

// A change takes the child off the list, or lists them afresh if they aren't on it. The sizes are
// fixed so that even the few draws of a quick run have plenty of both.
data Round { is_ticked: [Bool; 3], changes: [(Organizer, Child); 5] }

type Standing = ticked | missed | listed_since

// A child who is listed afresh gets a second record. `line` is set once they're taken off.
data Record { child: Child, standing: Standing, line: Text? = none }

fn expect_screen_matches(tab: BrowserTab, records: [Record]) {
  wait(2s)

  // However it's worded, a child who was missed is never hidden behind an all clear.
  for record in records.filter(it => it.standing is :missed) {
    expect not tab.screen().contains("Everyone was ticked")
    expect tab.screen().contains(record.child.full_name)
  }

  by_name = records.sorted_by(it => Int(it.child))
  sought = by_name.filter(it => it.line is none and it.standing is not :ticked)
  lines = sought.map(it => "{it.child.full_name} with you")
    + by_name.filter(it => it.standing is :missed).filter_map(it => it.line)
  shown = not_yet_counted(tab)
  expect shown[0]
    == if sought.is_empty() { "Not yet counted" } else { "Not yet counted {sought.size}" }
  expect if lines.is_empty() { shown[1..] == [everyone_was_ticked] } else { shown[1..] == lines }

  counted = records.count(it => it.standing is :ticked)
  called = records.count(it => it.standing is not :listed_since)
  expect tab.texts(css(".total")) == ["{counted} of {called} counted"]
}

fn change_list(trip: Zoo, edit records: List<Record>, organizer: Organizer, child: Child) {
  (person, name) = if organizer is :ann { (trip.ann, "Ann") } else { (trip.cy, "Cy") }
  if records.find_where(it => it.child == child and it.line is none) is some(at) {
    reason = Reason.of("Reason {at}") else panic("that's short enough")
    person.send(trip.take_off(child.full_name, reason: reason))
    records[at].line = "{child.full_name} wasn't counted. {name} took them off the list: {reason}"
  } else {
    person.send(trip.list(child.full_name, trip.bo))
    records.push(Record { child, standing: :listed_since })
  }
}

test "the Everyone screen says just whom the latest roll missed, however the list changes" (
  rounds: [Round; 3],
) {
  set_time_limit(5m)
  play(() => {
    trip = zoo_without_pupils()
    trip.ann.send(Server.team.set_role(trip.id, trip.cy.id, :organizer))
    var records = List<Record>()
    for child in reverse Child.all { change_list(trip, edit records, :ann, child) }
    bo = trip.open(trip.bo, "/everyone")
    for earlier, round in rounds {
      records.retain(it => it.line is none)
      if records.is_empty() { change_list(trip, edit records, :ann, :zoe) }  // A roll needs one.

      trip.ann.send(trip.call_roll(earlier + 1))
      for edit record in records {
        record.standing = if round.is_ticked[Int(record.child)] { :ticked } else { :missed }
        if record.standing is :ticked { trip.bo.send(trip.tick(record.child.full_name)) }
      }

      expect_screen_matches(bo, records)
      trip.ann.send(trip.end_roll_early(earlier + 1))
      expect_screen_matches(bo, records)
      for (organizer, child) in round.changes {
        change_list(trip, edit records, organizer, child)
        expect_screen_matches(bo, records)
      }
    }
  })
}

// ## My group, over any rolls
// Each adult's open screen has to agree with a plain record too.

type Grownup = ann | bo | cy

// A child who is offered stays in mid-handover until their next press.
type Press = offer | accept | report | list_afresh

data Outing { is_ticked: [Bool; 3], presses: [(Child, Press, Grownup); 5] }

// There's one for each Child, in order.
data Placing { adult: Int, is_offered: Bool = false, is_missed: Bool = false }

fn expect_groups_match(tabs: [BrowserTab], placings: [Placing], roll: Int) {
  wait(2s)
  for adult, tab in tabs {
    var rows = List<Text>(), missed = 0
    for child in Child.all {
      placing = placings[Int(child)]
      if placing.adult != adult { continue }
      rows.push(child.full_name)
      if placing.is_missed {
        rows.push("Not counted in roll {roll}")
        missed += 1
      }
    }

    if missed == 1 { rows.insert(0, "1 of yours wasn't counted.") }
    if missed > 1 { rows.insert(0, "{missed} of yours weren't counted.") }
    if rows.is_empty() {
      rows.push("If someone hands you a pupil, they'll appear here for you to accept.")
    }

    expect my_group(tab)[1..] == rows
  }
}

fn Placing.apply(edit self, trip: Zoo, name: Str, press: Press, adult: Int) {
  people = [trip.ann, trip.bo, trip.cy]
  if @is_offered { trip.ann.send(trip.withdraw(name)) }
  @is_offered = false
  match press {
    :offer | :accept if adult == @adult => {}
    :offer => {
      trip.ann.send(trip.offer(name, people[adult]))
      @is_offered = true
    }
    :accept => {
      trip.ann.send(trip.offer(name, people[adult]))
      people[adult].send(trip.accept(name))
      @adult = adult
    }
    :report => people[adult].send(trip.report(name))
    :list_afresh => {
      trip.ann.send(trip.take_off(name))
      trip.ann.send(trip.list(name, people[adult]))
      (@adult, @is_missed) = (adult, false)
    }
  }
}

test "each adult's screen marks just their own pupils whom the latest roll missed" (
  outings: [Outing; 2],
) {
  set_time_limit(5m)
  play(() => {
    trip = zoo_without_pupils()
    people = [trip.ann, trip.bo, trip.cy]
    trip.ann.send(trip.list("ava\nÉmile\nZoe", trip.bo))
    var placings = List.filled(3, Placing { adult: Int(Grownup.bo) })
    tabs = people.map(person => trip.open(person))
    for earlier, outing in outings {
      trip.ann.send(trip.call_roll(earlier + 1))
      for at, child in Child.all {
        placings[at].is_missed = not outing.is_ticked[at]
        if outing.is_ticked[at] { people[placings[at].adult].send(trip.tick(child.full_name)) }
      }

      wait(2s)
      for tab in tabs {
        expect not tab.screen().contains("Not counted in")
          and not tab.screen().contains("n't counted")
      }

      trip.ann.send(trip.end_roll_early(earlier + 1))
      expect_groups_match(tabs, placings, earlier + 1)
      for (child, press, adult) in outing.presses {
        placings[Int(child)].apply(trip, child.full_name, press, Int(adult))
        expect_groups_match(tabs, placings, earlier + 1)
      }
    }
  })
}
