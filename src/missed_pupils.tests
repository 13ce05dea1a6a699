// Rolls miss any pupils, and the list then changes in any way. At each stage, a chaperone's open
// Everyone screen has to agree with a plain record of who was counted.
import test_tabs { BrowserTab, css }
import server/scenarios { wait }
import ./main { play }
import ./overview_screen { everyone_was_ticked, not_yet_counted }
import ./pupils { Reason }
import ./rolls
import ./team
import ./zoo { Zoo, zoo_without_pupils }

type Organizer = ann | cy

// They're in name order, which isn't the order of their bytes.
table Child | full_name: Str {
  ava       | "ava"
  emile     | "Émile"
  zoe       | "Zoe"
}

// A change takes the child off the list, or lists them afresh if they aren't on it. The sizes are
// fixed so that even the few draws of a quick run have plenty of both.
data Round { is_ticked: [Bool; 3], changes: [(Organizer, Child); 5] }

type Standing = ticked | missed | listed_since

// A child who is listed afresh gets a second record. `line` is set once they're taken off.
data Record { child: Child, standing: Standing, line: Text? = none }

fn expect_screen_matches(tab: BrowserTab, records: [Record]) {
  wait(2s)

  // However it's worded, a child who was missed is never hidden behind an all clear.
  for record in records.filter(it => it.standing is :missed) {
    expect not tab.screen().contains("Everyone was ticked")
    expect tab.screen().contains(record.child.full_name)
  }

  by_name = records.sorted_by(it => Int(it.child))
  sought = by_name.filter(it => it.line is none and it.standing is not :ticked)
  lines = sought.map(it => "{it.child.full_name} with you")
    + by_name.filter(it => it.standing is :missed).filter_map(it => it.line)
  shown = not_yet_counted(tab)
  expect shown[0]
    == if sought.is_empty() { "Not yet counted" } else { "Not yet counted {sought.size}" }
  expect if lines.is_empty() { shown[1..] == [everyone_was_ticked] } else { shown[1..] == lines }

  counted = records.count(it => it.standing is :ticked)
  called = records.count(it => it.standing is not :listed_since)
  expect tab.texts(css(".total")) == ["{counted} of {called} counted"]
}

fn change_list(trip: Zoo, edit records: List<Record>, organizer: Organizer, child: Child) {
  (person, name) = if organizer is :ann { (trip.ann, "Ann") } else { (trip.cy, "Cy") }
  if records.find_where(it => it.child == child and it.line is none) is some(at) {
    reason = Reason.of("Reason {at}") else panic("that's short enough")
    person.send(trip.take_off(child.full_name, reason: reason))
    records[at].line = "{child.full_name} wasn't counted. {name} took them off the list: {reason}"
  } else {
    person.send(Server.pupils.add(trip.id, child.full_name, trip.bo.id))
    records.push(Record { child, standing: :listed_since })
  }
}

test "the Everyone screen says just whom the latest roll missed, however the list changes" (
  rounds: [Round; 3],
) with scenarios, test_tabs {
  set_time_limit(5m)
  play(() => {
    trip = zoo_without_pupils()
    trip.ann.send(Server.team.set_role(trip.id, trip.cy.id, :organizer))
    var records = List<Record>()
    for child in reverse Child.all { change_list(trip, edit records, :ann, child) }
    bo = trip.open(trip.bo, "/everyone")
    for earlier, round in rounds {
      records.retain(it => it.line is none)
      if records.is_empty() { change_list(trip, edit records, :ann, :zoe) }  // A roll needs one.

      trip.ann.send(Server.rolls.call(trip.id, earlier + 1, ""))
      for edit record in records {
        record.standing = if round.is_ticked[Int(record.child)] { :ticked } else { :missed }
        if record.standing is :ticked { trip.bo.send(trip.tick(record.child.full_name)) }
      }

      expect_screen_matches(bo, records)
      trip.ann.send(Server.rolls.end_early(trip.id, earlier + 1))
      expect_screen_matches(bo, records)
      for (organizer, child) in round.changes {
        change_list(trip, edit records, organizer, child)
        expect_screen_matches(bo, records)
      }
    }
  })
}
