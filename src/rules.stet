// The rules that state.stet holds every change to. Each compares the State before a change with the
// State after it, and `user_id` is whoever made the change.
import server/private_rows { Private }
import ../share/collecting { Collectors }
import ./state { Entry, Event, Pupil, Roll, SignOut, State, Tick }

// ## Trips and their adults

// `role` and `address` are those of whoever made the change.
pub fn allowed_people_start_trips(before: State, after: State, role: Int, address: Str?) -> Bool {
  after.trips.all_changes(before.trips, (_, old_trip, _) => {
    old_trip is not none or before.may_start_trips(role, address)
  })
}

pub fn organizers_change_trips(before: State, after: State, user_id: Str) -> Bool {
  after.trips.all_changes(before.trips, (trip_id, old_trip, _) => {
    old_trip is none or before.is_organizer(trip_id, user_id)
  })
}

pub fn people_ask_for_themselves(before: State, after: State, user_id: Str) -> Bool {
  after.requests.all_changes(before.requests, ((trip_id, asker_id), _, request) => {
    asker_id == user_id or (request is none and before.is_organizer(trip_id, user_id))
  })
}

// An organizer can change every place but their own, so a trip always keeps one.
pub fn organizers_choose_adults(before: State, after: State, user_id: Str) -> Bool {
  after.adults.all_changes(before.adults, ((trip_id, adult_id), old_adult, new_adult) => {
    if adult_id != user_id { return before.is_organizer(trip_id, user_id) }
    match (old_adult, new_adult) {
      (none, _) => not before.trips.has(trip_id)
      (some(was), some(now)) => was.role == now.role
      (some(was), none) => was.role is :chaperone or not after.trips.has(trip_id)
    }
  })
}

pub fn deleted_trips_leave_nothing(before: State, after: State) -> Bool {
  State {
    allow_list: _,
    names: _,
    original_names: _,
    trips,
    requests,
    adults,
    pupils,
    sign_outs,
    profiles,
    rolls,
    ticks,
    log,
  } = after

  trips.all_changes(before.trips, (trip_id, _, trip) => {
    trip is not none
      or (requests.count_under(trip_id) == 0
        and adults.count_under(trip_id) == 0
        and pupils.count_under(trip_id) == 0
        and sign_outs.count_under(trip_id) == 0
        and profiles.count_under(trip_id) == 0
        and rolls.count_under(trip_id) == 0
        and ticks.count_under(trip_id) == 0
        and log.count_under(trip_id) == 0)
  })
}

// ## Who has each pupil

pub fn organizers_list_pupils(before: State, after: State, user_id: Str) -> Bool {
  after.profiles.all_changes(
    before.profiles,
    ((trip_id, _), _, _) => before.is_organizer(trip_id, user_id),
  )
    and after.pupils.all_changes(before.pupils, (key, old_pupil, new_pupil) => {
      (old_pupil is not none and new_pupil is not none)
        or before.is_organizer(key.0, user_id)
        or goes_home(before, after, key)
        or comes_back(before, after, key)
    })
}

pub fn notes_go_with_the_pupil(before: State, after: State) -> Bool {
  after.pupils.all_changes(before.pupils, (key, _, pupil) => {
    if pupil is not none or goes_home(before, after, key) { return true }
    left = opened(after.profiles.get(key), key.0) else return true
    left.description == "" and left.care_note == "" and left.collectors.is_empty()
  })
}

pub fn only_accepting_moves_a_pupil(before: State, after: State, user_id: Str) -> Bool {
  after.pupils.all_changes(before.pupils, (_, old_pupil, new_pupil) => {
    (some(was), some(now)) = (old_pupil, new_pupil) else return true
    now.adult_id == was.adult_id
      or (was.handover?.receiver_id == user_id and now.adult_id == user_id and now.handover is none)
  })
}

pub fn handovers_are_by_those_concerned(before: State, after: State, user_id: Str) -> Bool {
  after.pupils.all_changes(before.pupils, ((trip_id, _), old_pupil, new_pupil) => {
    was = old_pupil else return true
    is_answer = was.handover?.receiver_id == user_id and new_pupil?.handover is none
    was.handover == new_pupil?.handover
      or is_answer
      or was.adult_id == user_id
      or before.is_organizer(trip_id, user_id)
  })
}

pub fn pupils_go_to_adults_on_the_trip(before: State, after: State) -> Bool {
  after.pupils.all_changes(before.pupils, ((trip_id, _), was, new_pupil) => {
    now = new_pupil else return true
    if was?.adult_id != now.adult_id and not after.adults.has((trip_id, now.adult_id)) {
      return false
    }

    handover = now.handover else return true
    was?.handover == handover or after.adults.has((trip_id, handover.receiver_id))
  })
}

pub fn adults_with_pupils_stay(before: State, after: State) -> Bool {
  after.adults.all_changes(before.adults, (key, _, new_adult) => {
    new_adult is not none
      or after.pupils.count_under(key.0) == 0  // The whole trip has none.
      or (after.pupils.count_by(it => it.adult, key) == 0
        and after.pupils.count_by(it => it.receiver, key) == 0)
  })
}

// ## Rolls

pub fn organizers_run_rolls(before: State, after: State, user_id: Str) -> Bool {
  after.rolls.all_changes(
    before.rolls,
    ((trip_id, _), _, _) => before.is_organizer(trip_id, user_id),
  )
}

// A tick needs a roll that's already open, so with this, each was made since its roll began. That
// goes by the order of the changes and not by their times, since a clock can be put back.
pub fn rolls_begin_once(before: State, after: State, user_id: Str, now: Moment) -> Bool {
  after.rolls.all_changes(before.rolls, ((trip_id, _), old_roll, new_roll) => {
    roll = new_roll else return not after.trips.has(trip_id)
    match old_roll {
      none => roll == Roll { ..roll, called_by: user_id, began: now, status: :open }
      some(was) => roll == Roll { ..was, status: roll.status }
    }
  })
}

// The board finds the latest roll by counting them.
pub fn rolls_are_numbered_in_turn(before: State, after: State) -> Bool {
  after.rolls.all_changes(before.rolls, ((trip_id, number), old_roll, _) => {
    old_roll is not none or number == before.rolls.count_under(trip_id) + 1
  })
}

pub fn new_rolls_have_no_ticks(before: State, after: State) -> Bool {
  after.rolls.all_changes(before.rolls, (key, old_roll, _) => {
    old_roll is not none or after.ticks.count_under(key) == 0
  })
}

// A tick with no roll would count toward the next one to be given that number.
pub fn ticks_have_their_roll(before: State, after: State) -> Bool {
  after.ticks.all_changes(before.ticks, ((trip_id, number, _), _, tick) => {
    tick is none or after.rolls.has((trip_id, number))
  })
    and after.rolls.all_changes(before.rolls, (key, _, roll) => {
      roll is not none or after.ticks.count_under(key) == 0
    })
}

pub fn ticks_are_by_the_pupils_adult(
  before: State,
  after: State,
  user_id: Str,
  now: Moment,
) -> Bool {
  after.ticks.all_changes(before.ticks, ((trip_id, number, pupil_id), _, new_tick) => {
    tick = new_tick else return true
    before.rolls.get((trip_id, number))?.status is some(:open)
      and before.pupils.get((trip_id, pupil_id))?.adult_id == user_id
      and tick == Tick { adult_id: user_id, at: now }
  })
}

pub fn ticks_are_taken_back_by_those_concerned(before: State, after: State, user_id: Str) -> Bool {
  after.ticks.all_changes(before.ticks, ((trip_id, _, pupil_id), old_tick, new_tick) => {
    made = old_tick else return true
    if new_tick is not none { return false }  // A tick isn't rewritten, even by the next adult.
    made.adult_id == user_id
      or before.pupils.get((trip_id, pupil_id))?.adult_id == user_id
      or not after.trips.has(trip_id)
  })
}

pub fn complete_rolls_miss_nobody(before: State, after: State) -> Bool {
  after.rolls.all_changes(before.rolls, ((trip_id, number), _, roll) => {
    roll?.status is not some(:complete(_))
      or after.pupils.keys_in(:under(trip_id)).all(key => after.ticks.has((trip_id, number, key.1)))
  })
}

pub fn incomplete_rolls_name_the_unticked(before: State, after: State) -> Bool {
  after.rolls.all_changes(before.rolls, ((trip_id, number), _, roll) => {
    some(:incomplete(_, missed)) = roll?.status else return true
    not missed.is_empty()
      and (every i in 0..missed.size {
        every earlier in 0..i { missed[earlier] != missed[i] }
      })
      and missed.all(
        id => after.pupils.has((trip_id, id)) and not after.ticks.has((trip_id, number, id))
      )
      and after.pupils.keys_in(:under(trip_id))
        .all(key => after.ticks.has((trip_id, number, key.1)) or missed.has(key.1))
  })
}

pub fn missed_pupils_have_no_tick(before: State, after: State) -> Bool {
  after.rolls.all_changes(before.rolls, ((trip_id, number), _, roll) => {
    some(:incomplete(_, missed)) = roll?.status else return true
    missed.all(id => not after.ticks.has((trip_id, number, id)))
  })
    and after.ticks.all_changes(before.ticks, ((trip_id, number, id), _, tick) => {
      some(:incomplete(_, missed)) = after.rolls.get((trip_id, number))?.status else return true
      tick is none or not missed.has(id)
    })
}

// Otherwise a roll could be completed by striking off the child that nobody can find.
pub fn pupils_stay_until_accounted_for(before: State, after: State) -> Bool {
  after.pupils.all_changes(before.pupils, ((trip_id, _), old_pupil, new_pupil) => {
    if new_pupil is not none { return true }
    not before.has_open_roll(trip_id)
      and (old_pupil?.handover is none or not after.trips.has(trip_id))
  })
}

// ## Going home

fn goes_home(before: State, after: State, key: (Text, Text)) -> Bool {
  not before.sign_outs.has(key) and after.sign_outs.has(key)
}

fn comes_back(before: State, after: State, key: (Text, Text)) -> Bool {
  before.sign_outs.has(key) and not after.sign_outs.has(key)
}

// The pupil leaves the list, so `pupils_stay_until_accounted_for` also has a sign-out wait for a
// roll or a handover to end.
pub fn sign_outs_are_allowed(before: State, after: State, user_id: Str, now: Moment) -> Bool {
  after.sign_outs.all_changes(before.sign_outs, (key, old_sign_out, new_sign_out) => {
    made = new_sign_out else return true
    old_sign_out is none
      and before.pupils.get(key)?.adult_id == user_id
      and not after.pupils.has(key)
      and made == SignOut { ..made, adult_id: user_id, at: now }
      and collectors_of(before, key.0, key.1).has(made.collector)
  })
}

pub fn pupils_return_to_their_adult(before: State, after: State, user_id: Str) -> Bool {
  take_backs_return_them = after.sign_outs.all_changes(before.sign_outs, (key, old_sign_out, _) => {
    made = old_sign_out else return true
    not after.trips.has(key.0)
      or (not before.pupils.has(key)
        and after.pupils.get(key) == Pupil { adult_id: made.adult_id }
        and (made.adult_id == user_id or before.is_organizer(key.0, user_id)))
  })

  // Anyone who has ever been listed has a profile.
  nothing_else_does = after.pupils.all_changes(before.pupils, (key, old_pupil, _) => {
    old_pupil is not none or not before.profiles.has(key) or comes_back(before, after, key)
  })

  take_backs_return_them and nothing_else_does
}

// So a pupil who goes home keeps their notes and their collectors just as they were.
pub fn only_listed_profiles_change(before: State, after: State) -> Bool {
  after.profiles.all_changes(before.profiles, (key, was, _) => {
    was is none
      or not after.trips.has(key.0)
      or (before.pupils.has(key) and not goes_home(before, after, key))
  })
}

// ## Names and the past

// The other rules know a pupil by an id, but adults go by the name. So a new name would give one
// child's ticks, and their place among the missed, to another.
pub fn rolls_fix_names(before: State, after: State) -> Bool {
  all_renames(before, after, (trip_id, _) => before.rolls.count_under(trip_id) == 0)
}

// It would give away their handovers, sightings and sign-outs too.
pub fn offers_sightings_and_sign_outs_fix_names(before: State, after: State) -> Bool {
  all_renames(before, after, (trip_id, id) => {
    not before.was_offered_or_seen(trip_id, id) and not before.was_signed_out(trip_id, id)
  })
}

// History reads these entries to give an earlier line the name that it had.
pub fn renames_are_logged(before: State, after: State) -> Bool {
  all_renames(before, after, (trip_id, id) => {
    is_logged(before, after, trip_id, id, it => it is :renamed(_))
  })
}

// `rule` is given the trip's id and the pupil's, for each name that the change replaced or removed.
fn all_renames(before: State, after: State, rule: fn(Str, Str) -> Bool) -> Bool {
  after.profiles.all_changes(before.profiles, ((trip_id, id), was, now) => {
    was is none
      or not after.trips.has(trip_id)
      or opened(now, trip_id)?.name == opened(was, trip_id)?.name
      or rule(trip_id, id)
  })
}

// main.stet claims that only `State.rules` reaches this.
pub fn opened<T: Copy + Owned>(row: Private<T>?, trip_id: Str) -> T? {
  (try row).read(private_rows.read_as(trip_id))
}

// These rows may only go with their trip.
pub fn the_past_is_fixed(before: State, after: State) -> Bool {
  rolls_are_kept = after.rolls.all_changes(before.rolls, ((trip_id, _), old_roll, _) => {
    old_roll?.status is none | some(:open) or not after.trips.has(trip_id)
  })

  ticks_are_kept = after.ticks.all_changes(before.ticks, ((trip_id, number, _), _, _) => {
    after.rolls.get((trip_id, number))?.status is some(:open) or not after.trips.has(trip_id)
  })

  log_is_kept = after.log.all_changes(before.log, ((trip_id, _), old_entry, _) => {
    old_entry is none or not after.trips.has(trip_id)
  })

  rolls_are_kept and ticks_are_kept and log_is_kept
}

// ## The log

pub fn entries_are_in_their_makers_name(
  before: State,
  after: State,
  user_id: Str,
  now: Moment,
) -> Bool {
  after.log.all_changes(before.log, ((trip_id, _), _, new_entry) => {
    entry = new_entry else return true
    entry.adult_id == user_id and entry.at == now and before.adults.has((trip_id, user_id))
  })
}

// Other rules say that none of these is rewritten afterward.
pub fn records_name_their_adults(before: State, after: State) -> Bool {
  entries_do = after.log.all_changes(before.log, (_, _, new_entry) => {
    entry = new_entry else return true
    entry.adult_name == before.names.get(entry.adult_id)
      and entry.other_name == before.other_name(entry.event)
  })

  rolls_do = after.rolls.all_changes(before.rolls, (_, old_roll, new_roll) => {
    (none, some(roll)) = (old_roll, new_roll) else return true
    roll.caller_name == before.names.get(roll.called_by)
  })

  sign_outs_do = after.sign_outs.all_changes(before.sign_outs, (_, _, new_sign_out) => {
    made = new_sign_out else return true
    made.adult_name == before.names.get(made.adult_id)
  })

  entries_do and rolls_do and sign_outs_do
}

pub fn original_names_are_fixed(before: State, after: State) -> Bool {
  after.original_names.all_changes(before.original_names, (user_id, was, now) => {
    was is none and now == before.names.get(user_id)
  })
}

// A pupil's row doesn't say which answer the receiver gave, so it's this that tells accepting from
// declining.
pub fn entries_say_what_happened(before: State, after: State) -> Bool {
  after.log.all_changes(before.log, ((trip_id, _), _, new_entry) => {
    entry = new_entry else return true
    has_happened(before, after, trip_id, entry)
  })
}

pub fn has_happened(before: State, after: State, trip_id: Str, entry: Entry) -> Bool {
  id = entry.pupil_id
  (was, now) = (before.pupils.get((trip_id, id)), after.pupils.get((trip_id, id)))
  stays = was is not none and now?.adult_id == was?.adult_id
  is_answer = was?.handover?.receiver_id == entry.adult_id and now?.handover is none
  match entry.event {
    :listed(adult_id) =>
      was is none and now?.adult_id == adult_id and not comes_back(before, after, (trip_id, id))
    :offered(receiver_id) =>
      stays and was?.handover is none and now?.handover?.receiver_id == receiver_id
    :accepted(giver_id) =>
      is_answer and was?.adult_id == giver_id and now?.adult_id == entry.adult_id
    :declined => is_answer and stays
    :withdrawn => stays
      and was?.handover is not none
      and now?.handover is none
      and (was?.adult_id == entry.adult_id or before.is_organizer(trip_id, entry.adult_id))
    :ticked(roll) =>
      not before.ticks.has((trip_id, roll, id)) and after.ticks.has((trip_id, roll, id))
    :unticked(roll) =>
      before.ticks.has((trip_id, roll, id)) and not after.ticks.has((trip_id, roll, id))
    :spotted => was is not none
    :taken_off(_) => was is not none and now is none and not goes_home(before, after, (trip_id, id))
    :signed_out(collector) => goes_home(before, after, (trip_id, id))
      and after.sign_outs.get((trip_id, id))?.collector == collector
    :sign_out_taken_back => comes_back(before, after, (trip_id, id))
    :renamed(names) => stays
      and opened(some(names), trip_id) is some(change)
      and change.old_name != change.new_name
      and opened(before.profiles.get((trip_id, id)), trip_id)?.name == change.old_name
      and opened(after.profiles.get((trip_id, id)), trip_id)?.name == change.new_name
    :collectors_changed =>
      stays and collectors_of(before, trip_id, id) != collectors_of(after, trip_id, id)
  }
}

// A departure is a removal from the list or a sign-out, and a return is a sign-out taken back. The
// board reads these entries to say who saw a pupil last, and how one left the list.
pub fn moves_departures_returns_and_ticks_are_logged(before: State, after: State) -> Bool {
  whereabouts_are_logged = after.pupils.all_changes(
    before.pupils,
    ((trip_id, id), old_pupil, new_pupil) => {
      was = old_pupil else return not comes_back(before, after, (trip_id, id))
        or is_logged(before, after, trip_id, id, it => it is :sign_out_taken_back)
      match new_pupil {
        some(now) => now.adult_id == was.adult_id
          or is_logged(before, after, trip_id, id, it => it is :accepted(_))
        none => not after.trips.has(trip_id)
          or is_logged(before, after, trip_id, id, it => it is :taken_off(_) | :signed_out(_))
      }
    },
  )

  ticks_are_logged = after.ticks.all_changes(before.ticks, ((trip_id, number, id), _, tick) => {
    event: Event = if tick is none { :unticked(number) } else { :ticked(number) }
    not after.trips.has(trip_id) or is_logged(before, after, trip_id, id, it => it == event)
  })

  whereabouts_are_logged and ticks_are_logged
}

// Taking a pupil off the list, which removes their entries, has a line of its own.
pub fn collector_changes_are_logged(before: State, after: State) -> Bool {
  after.profiles.all_changes(before.profiles, ((trip_id, id), _, _) => {
    collectors_of(before, trip_id, id) == collectors_of(after, trip_id, id)
      or not after.trips.has(trip_id)
      or has_line_on_collectors(before, after, (trip_id, id))
  })
}

// A paste adds hundreds of entries, so this looks in the pupil's log and not through all of those.
fn has_line_on_collectors(before: State, after: State, pupil: (Text, Text)) -> Bool {
  claim result == logs_collectors(before, after, pupil)

  after.log.all_with_key(it => it.pupil, pupil).to_list().any(((key, entry)) => {
    entry.event is :collectors_changed | :taken_off(_) and not before.log.has(key)
  })
}

pub spec fn logs_collectors(before: State, after: State, pupil: (Text, Text)) -> Bool {
  any key: (Text, Text) {
    key.0 == pupil.0
      and before.log.row(key) is none
      and after.log.row(key) is some(entry)
      and entry.pupil_id == pupil.1
      and entry.event is :collectors_changed | :taken_off(_)
  }
}

pub fn collectors_of(db: State, trip_id: Str, pupil_id: Str) -> Collectors {
  opened(db.profiles.get((trip_id, pupil_id)), trip_id)?.collectors else []
}

// Whether the change added such an entry about the pupil.
fn is_logged(
  before: State,
  after: State,
  trip_id: Str,
  pupil_id: Str,
  is_wanted: fn(Event) -> Bool,
) -> Bool {
  not after.log.all_changes(before.log, (key, _, new_entry) => {
    entry = new_entry else return true
    not (key.0 == trip_id and entry.pupil_id == pupil_id and is_wanted(entry.event))
  })
}
