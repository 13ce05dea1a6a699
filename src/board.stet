// Where every pupil stands just now. The screens for the day all draw from this one query, so they
// can't disagree.
import extra/text_order
import server/backend { User }
import ../share/collecting { Collector }
import ./access { Viewer }
import ./account { name_of, name_then }
import ./history
import ./pupils { PupilDetails }
import ./rolls { RollSummary }
import ./sightings
import ./state { Pupil, SignOut, State }
import ./team { Teammate }

// `roll` is the latest one, which may have ended.
pub data Board {
  is_organizer: Bool,
  adults: List<Teammate>,
  pupils: List<PupilCard>,
  roll: RollSummary?,
  absentees: List<Absentee>,
  gone_home: List<Departure>,  // The newest comes first.
}

pub data Who { id: Text, name: Text, is_me: Bool }

pub data PupilCard {
  key id: Text,
  details: PupilDetails,         // The care note is blank unless the viewer may read it.
  collectors: List<Collector>?,  // For anyone who may not, this is none.
  adult: Who,
  handover: OpenHandover?,
  may_offer: Bool,
  last_seen: Sighting?,

  // These are about the latest roll. A pupil who was listed after it ended has neither.
  ticked_by: Who?,
  is_uncounted: Bool,
}

pub data Sighting { adult: Who, at: Moment }
pub data OpenHandover { id: Text, receiver: Who, offered_at: Moment }

// A pupil whom the latest roll missed, and who has since been taken off the list or signed out.
pub data Absentee { key id: Text, name: Text, how_they_left: Text }

// A pupil who has gone home. `id` is that of their sign-out.
pub data Departure {
  key id: Text,
  pupil_id: Text,
  name: Text,
  line: Text,
  at: Moment,
  may_take_back: Bool,
}

spec fn shows_who_has(db: State, trip_id: Text, card: PupilCard) -> Bool {
  db.pupils.row((trip_id, card.id)) is some(pupil)
    and card.adult.id == pupil.adult_id
    and card.handover?.id == pupil.handover?.id
    and card.handover?.receiver.id == pupil.handover?.receiver_id
    and card.handover?.offered_at == pupil.handover?.offered_at
}

spec fn shows_count(db: State, trip_id: Text, roll: RollSummary?, card: PupilCard) -> Bool {
  latest = roll else return card.ticked_by is none and not card.is_uncounted
  card.ticked_by?.id == db.ticks.row((trip_id, latest.number, card.id))?.adult_id
    and card.is_uncounted == latest.uncounted.has(card.id)
}

spec fn shows_sighting(db: State, trip_id: Text, card: PupilCard) -> Bool {
  seen = card.last_seen else return sightings.is_unseen(db, trip_id, card.id)
  sightings.was_last_seen(db, trip_id, card.id, seen.adult.id, seen.at)
}

spec fn shows_who_has_gone(db: State, trip_id: Text, shown: [Departure]) -> Bool {
  shown.size == db.sign_outs.count_under(trip_id)
    and (every id: Text {
      if db.sign_outs.has((trip_id, id)) { shown.any(it => it.pupil_id == id) }
    })
    and every departure in shown {
      db.sign_outs.row((trip_id, departure.pupil_id)) is some(made)
        and departure.id == made.id
        and departure.at == made.at
    }
}

spec fn names_its_adults(db: State, user_id: Text, card: PupilCard) -> Bool {
  is_named(db, user_id, card.adult)
    and (if card.handover is some(open) { is_named(db, user_id, open.receiver) })
    and (if card.ticked_by is some(adult) { is_named(db, user_id, adult) })
    and (if card.last_seen is some(seen) { is_named(db, user_id, seen.adult) })
}

spec fn is_named(db: State, user_id: Text, adult: Who) -> Bool {
  adult.is_me == (adult.id == user_id)
    and (if db.names.row(adult.id) is some(name) { adult.name == name })
}

export query current(user: User, db: State, trip_id: Text) -> Board {
  // Nobody whom the latest roll missed is left off the board.
  claim if succeeds
      and db.rolls.get((trip_id, db.rolls.count_under(trip_id)))?.status
        is some(:incomplete(_, missed)) {
    every id in missed {
      result.pupils.any(it => it.id == id) or result.absentees.any(it => it.id == id)
    }
  }

  // The cards are those of the pupils on the list, and each says what's saved.
  claim if succeeds {
    every id: Text {
      if db.pupils.has((trip_id, id)) { result.pupils.any(it => it.id == id) }
    }
  }

  claim if succeeds { result.pupils.size == db.pupils.count_under(trip_id) }
  claim if succeeds {
    every card in result.pupils { shows_who_has(db, trip_id, card) }
  }

  claim if succeeds {
    every card in result.pupils { shows_count(db, trip_id, result.roll, card) }
  }

  claim if succeeds {
    every card in result.pupils { shows_sighting(db, trip_id, card) }
  }

  claim if succeeds {
    every card in result.pupils { names_its_adults(db, user.id, card) }
  }

  // The roll is the latest, and the absentees are pupils whom it missed.
  claim if succeeds {
    rolls.sums_up(db, trip_id, db.rolls.count_under(trip_id), result.roll)
  }

  claim if succeeds {
    every absentee in result.absentees {
      result.roll is some(latest)
        and latest.uncounted.has(absentee.id)
        and not db.pupils.has((trip_id, absentee.id))
    }
  }

  // It has just those who have gone home.
  claim if succeeds { shows_who_has_gone(db, trip_id, result.gone_home) }

  // A child who wasn't counted is never shown as ticked.
  claim if succeeds and db.has_no_ticks_for_the_missed() {
    every card in result.pupils {
      if card.is_uncounted { card.ticked_by is none }
    }
  }

  viewer = access.adult(db, user, trip_id)
  roll = rolls.summary(db, viewer, db.rolls.count_under(trip_id))
  var cards = access.pupils(db, viewer).map(((id, pupil)) => card_for(db, viewer, id, pupil, roll))
  text_order.sort_by(edit cards, card => card.details.name)
  Board {
    is_organizer: viewer.is_organizer(),
    adults: team.teammates(db, viewer),
    pupils: cards,
    roll,
    absentees: if roll is some(latest) { absentees(db, viewer, latest) } else { [] },
    gone_home: gone_home(db, viewer),
  }
}

fn card_for(db: State, viewer: Viewer, id: Str, pupil: Pupil, roll: RollSummary?) -> PupilCard {
  claim if succeeds { result.id == id }
  claim if succeeds and db.pupils.get((viewer.trip_id, id)) == pupil {
    shows_who_has(db, viewer.trip_id, result)
  }

  claim if succeeds { shows_count(db, viewer.trip_id, roll, result) }
  claim if succeeds { shows_sighting(db, viewer.trip_id, result) }
  claim if succeeds { names_its_adults(db, viewer.id, result) }

  tick = if roll is some(latest) { access.tick(db, viewer, latest.number, id) } else { none }
  PupilCard {
    id,
    details: pupils.details_of(db, viewer, id),
    collectors: if viewer.may(:read_note_and_collectors, pupil) {
      access.profile(db, viewer, id).collectors
    } else {
      none
    },
    adult: who(db, viewer, pupil.adult_id),
    handover: pupil.handover.map(open => OpenHandover {
      id: open.id,
      receiver: who(db, viewer, open.receiver_id),
      offered_at: open.offered_at,
    }),
    may_offer: viewer.may(:offer, pupil),
    last_seen: sightings.latest(db, viewer, id)
      .map(entry => Sighting { adult: who(db, viewer, entry.adult_id), at: entry.at }),
    ticked_by: tick.map(made => who(db, viewer, made.adult_id)),
    is_uncounted: roll is some(latest) and latest.uncounted.has(id),
  }
}

fn absentees(db: State, viewer: Viewer, roll: RollSummary) -> List<Absentee> {
  claim if succeeds {
    every id in roll.uncounted {
      db.pupils.has((viewer.trip_id, id)) or result.any(it => it.id == id)
    }
  }

  claim if succeeds {
    every absentee in result {
      roll.uncounted.has(absentee.id) and not db.pupils.has((viewer.trip_id, absentee.id))
    }
  }

  var found = roll.uncounted
    .filter(id => not db.pupils.has(viewer.key(id)))
    .map(id => absentee_for(db, viewer, id))
  text_order.sort_by(edit found, absentee => absentee.name)
  found
}

fn absentee_for(db: State, viewer: Viewer, id: Str) -> Absentee {
  claim if succeeds { result.id == id }

  name = access.pupil_name(db, viewer, id)
  for row in access.pupil_log(db, viewer, id) {
    entry = row.value()
    adult = name_then(db, entry.adult_id, entry.adult_name)
    how_they_left: Text = match entry.event {
      :taken_off(reason) => "{adult} took them off the list: {reason}"
      :signed_out(collector) => history.sign_out_line(adult, name, collector)
      else => continue
    }

    return Absentee { id, name, how_they_left }
  }

  panic("a pupil's leaving the list is always logged")
}

// This goes by the ids and not by the times, since a clock can be put back.
fn gone_home(db: State, viewer: Viewer) -> List<Departure> {
  claim if succeeds { shows_who_has_gone(db, viewer.trip_id, result) }

  access.sign_outs(db, viewer)
    .map(((pupil_id, made)) => departure_for(db, viewer, pupil_id, made))
    .sorted_by(departure => departure.id[..])
    .reversed()
}

fn departure_for(db: State, viewer: Viewer, pupil_id: Str, made: SignOut) -> Departure {
  claim if succeeds {
    (result.pupil_id, result.id, result.at) == (pupil_id, made.id, made.at)
  }

  name = access.pupil_name(db, viewer, pupil_id)
  adult = name_then(db, made.adult_id, made.adult_name)
  Departure {
    id: made.id,
    pupil_id,
    name,
    line: history.sign_out_line(adult, name, made.collector),
    at: made.at,
    may_take_back: viewer.may_take_back(made),
  }
}

fn who(db: State, viewer: Viewer, id: Str) -> Who {
  Who { id, name: name_of(db, id), is_me: id == viewer.id }
}
