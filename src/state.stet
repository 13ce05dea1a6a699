// What the server saves, and the rules that it follows. Rows are held in memory, and each change is
// synced to a log on disk before the reply is sent.
part rows

import email { Email }
import time
import server/members
import server/private_rows { Private }
import server/saved_state
import server/store
import ../share/collecting { Collector, Collectors }
import ./roles { Role }
import ./rules

pub type State {
  // What ORGANIZERS was when the server last started.
  pub allow_list: AllowList = :only([], []),

  // Show these to others, and not email addresses.
  pub names: store.Table<UserId, UserName> = store.Table(),

  // What someone was called before they first changed their name, for records that have none saved.
  pub original_names: store.Table<UserId, UserName> = store.Table(),
  pub trips: store.Table<TripId, Trip, store.InMemory, TripIndexes> = store.Table(),
  pub requests: store.Table<(TripId, UserId), JoinRequest> = store.Table(),
  pub adults: store.Table<(TripId, UserId), Adult, store.InMemory, AdultIndexes> = store.Table(),
  pub pupils: store.Table<(TripId, PupilId), Pupil, store.InMemory, PupilIndexes> = store.Table(),
  pub sign_outs: store.Table<(TripId, PupilId), SignOut> = store.Table(),

  // Each belongs to its trip. It outlasts the pupil's place on the list, so the log can name them.
  pub profiles: store.Table<(TripId, PupilId), Private<Profile>> = store.Table(),

  // A trip's rolls are numbered from 1.
  pub rolls: store.Table<(TripId, RollNumber), Roll, store.InMemory, RollIndexes> = store.Table(),
  pub ticks: store.Table<(TripId, RollNumber, PupilId), Tick> = store.Table(),

  // An entry's id sorts after those of earlier ones.
  pub log: store.Table<(TripId, Text), Entry, store.InMemory, EntryIndexes> = store.Table(),
}

pub State is store.Tables

pub const database = saved_state.Database<State>.new()

// Users sign in with an email address that they've shown is theirs. Their session is in a cookie.
pub const store_options: saved_state.Options = saved_state.Options {
  members: members.Options {
    token_transport: :cookie,
    names: :confirmed_emails,
    // So that an admin who leaves can be removed by another. Any admin can then demote or disable
    // the rest.
    top_role: Role.admin.rank(),
  },
}

pub State is saved_state.Stored {
  keeps_members = true
  keeps_jobs = true
  staff_role = Role.staff.rank()  // The lowest rank for an export that takes `Staff`.

  // This runs after every change, whichever mutation, job or sign-up made it. If a rule is broken,
  // nothing is saved. rules.stet spells each one out, and state.tests breaks each on purpose.
  fn rules(before: State, after: State, edit tx: saved_state.Tx) {
    // A new table won't compile until it's listed here, as a reminder to give it a rule.
    State {
      allow_list,
      names,
      original_names: _,
      trips: _,
      requests: _,
      adults: _,
      pupils: _,
      sign_outs: _,
      profiles: _,
      rolls: _,
      ticks: _,
      log: _,
    } = after

    only_own_name = names.all_changes(before.names, (member_id, _, _) => member_id == tx.user_id)
    tx.guard_rule(
      "only staff can set someone else's name",
      only_own_name or tx.role >= Role.staff.rank(),
    )

    kept_original_names = tx.keeps_rule(
      "an adult's original name is the one that they had, and is never rewritten",
      rules.original_names_are_fixed(before, after),
    )
    proved require kept_original_names

    kept_allow_list = tx.keeps_rule(
      "no user changes who may start trips",
      allow_list == before.allow_list or tx.user_id == "",
    )
    proved require kept_allow_list

    kept_starters = tx.keeps_rule(
      "only someone whom the school allows starts a trip",
      rules.allowed_people_start_trips(before, after, tx.role, tx.members.get(tx.user_id)?.name),
    )
    proved require kept_starters

    kept_trips = tx.keeps_rule(
      "only an organizer changes a trip",
      rules.organizers_change_trips(before, after, tx.user_id),
    )
    proved require kept_trips

    kept_requests = tx.keeps_rule(
      "nobody asks to join in someone else's name",
      rules.people_ask_for_themselves(before, after, tx.user_id),
    )
    proved require kept_requests

    kept_adults = tx.keeps_rule(
      "only an organizer lets an adult in or gives a role",
      rules.organizers_choose_adults(before, after, tx.user_id),
    )
    proved require kept_adults

    kept_list = tx.keeps_rule(
      "only an organizer changes the list of pupils",
      rules.organizers_list_pupils(before, after, tx.user_id),
    )
    proved require kept_list

    kept_notes = tx.keeps_rule(
      "a pupil's notes go when they're taken off the list",
      rules.notes_go_with_the_pupil(before, after),
    )
    proved require kept_notes

    kept_moves = tx.keeps_rule(
      "a pupil's adult changes only when the receiver accepts an open handover",
      rules.only_accepting_moves_a_pupil(before, after, tx.user_id),
    )
    proved require kept_moves

    kept_handovers = tx.keeps_rule(
      "only the adults concerned open or end a handover",
      rules.handovers_are_by_those_concerned(before, after, tx.user_id),
    )
    proved require kept_handovers

    kept_rolls = tx.keeps_rule(
      "only an organizer calls or ends a roll",
      rules.organizers_run_rolls(before, after, tx.user_id),
    )
    proved require kept_rolls

    kept_starts = tx.keeps_rule(
      "a roll begins when it's called, and its start is never rewritten or removed",
      rules.rolls_begin_once(before, after, tx.user_id, tx.now),
    )
    proved require kept_starts

    kept_numbers =
      tx.keeps_rule("rolls are numbered in turn", rules.rolls_are_numbered_in_turn(before, after))
    proved require kept_numbers

    begins_afresh = rules.new_rolls_have_no_ticks(before, after)
    tx.guard_rule("a roll begins with nobody ticked", begins_afresh)
    if not tx.skips_proof {
      proved require if before.has_no_stray_ticks() { begins_afresh }
    }

    kept_ticks = tx.keeps_rule(
      "a pupil is ticked only during the roll, by whoever has them",
      rules.ticks_are_by_the_pupils_adult(before, after, tx.user_id, tx.now),
    )
    proved require kept_ticks

    kept_unticks = tx.keeps_rule(
      "a tick is taken back only by its maker or the pupil's adult",
      rules.ticks_are_taken_back_by_those_concerned(before, after, tx.user_id),
    )
    proved require kept_unticks

    kept_complete = tx.keeps_rule(
      "a roll is complete only when every pupil has been ticked",
      rules.complete_rolls_miss_nobody(before, after),
    )
    proved require kept_complete

    kept_incomplete = tx.keeps_rule(
      "an incomplete roll records exactly the pupils who had no tick",
      rules.incomplete_rolls_name_the_unticked(before, after),
    )
    proved require kept_incomplete

    kept_pupils = tx.keeps_rule(
      "nobody is taken off the list during a roll or a handover",
      rules.pupils_stay_until_accounted_for(before, after),
    )
    proved require kept_pupils

    kept_sign_outs = tx.keeps_rule(
      "a child is signed out only by their own adult, in a way that's allowed at that moment",
      rules.sign_outs_are_allowed(before, after, tx.user_id, tx.now),
    )
    proved require kept_sign_outs

    kept_returns = tx.keeps_rule(
      "a pupil comes back only to the adult who signed them out, at their word or an organizer's",
      rules.pupils_return_to_their_adult(before, after, tx.user_id),
    )
    proved require kept_returns

    kept_names = tx.keeps_rule(
      "no pupil's name changes once a roll has been called",
      rules.rolls_fix_names(before, after),
    )
    proved require kept_names

    kept_known_names = tx.keeps_rule(
      "no pupil's name changes once they've been offered, seen or signed out",
      rules.offers_sightings_and_sign_outs_fix_names(before, after),
    )
    proved require kept_known_names

    kept_profiles = tx.keeps_rule(
      "only a listed pupil's name, notes and collectors change",
      rules.only_listed_profiles_change(before, after),
    )
    proved require kept_profiles

    kept_renames = tx.keeps_rule("each rename is logged", rules.renames_are_logged(before, after))
    proved require kept_renames

    kept_collectors = tx.keeps_rule(
      "each change to who may collect a pupil is logged",
      rules.collector_changes_are_logged(before, after),
    )
    proved require kept_collectors

    kept_past =
      tx.keeps_rule("ended rolls and the log never change", rules.the_past_is_fixed(before, after))
    proved require kept_past

    kept_makers = tx.keeps_rule(
      "a log entry is in its maker's name",
      rules.entries_are_in_their_makers_name(before, after, tx.user_id, tx.now),
    )
    proved require kept_makers

    kept_recorded_names = tx.keeps_rule(
      "a record has the names that its adults had when it was made",
      rules.records_name_their_adults(before, after),
    )
    proved require kept_recorded_names

    kept_events = tx.keeps_rule(
      "a log entry says what happened",
      rules.entries_say_what_happened(before, after),
    )
    proved require kept_events

    kept_logging = tx.keeps_rule(
      "each move, departure, return and tick is logged",
      rules.moves_departures_returns_and_ticks_are_logged(before, after),
    )
    proved require kept_logging

    kept_nothing = tx.keeps_rule(
      "a deleted trip leaves no rows behind",
      rules.deleted_trips_leave_nothing(before, after),
    )
    proved require kept_nothing
  }

  // These are also tested on all the rows that a new release starts with.
  fn invariants(before: State, after: State, edit checks: saved_state.Checks) {
    kept_carers = checks.keeps_rule(
      "a pupil is only given or offered to an adult on the trip",
      rules.pupils_go_to_adults_on_the_trip(before, after),
    )
    proved require kept_carers

    kept_stayers = checks.keeps_rule(
      "an adult with pupils stays on the trip",
      rules.adults_with_pupils_stay(before, after),
    )
    proved require kept_stayers

    kept_tick_rolls =
      checks.keeps_rule("a tick belongs to a roll", rules.ticks_have_their_roll(before, after))
    proved require kept_tick_rolls

    kept_missed = checks.keeps_rule(
      "nobody is both missed and ticked",
      rules.missed_pupils_have_no_tick(before, after),
    )
    proved require kept_missed

    proved require if before.has_no_stray_ticks() and checks.have_passed() {
      after.has_no_stray_ticks()
    }

    proved require if before.has_no_ticks_for_the_missed() and checks.have_passed() {
      after.has_no_ticks_for_the_missed()
    }
  }
}

// These two are true of all the rows, whichever of them a change reads.
spec fn State.has_no_stray_ticks(self) -> Bool {
  every key: (TripId, RollNumber, PupilId) {
    if @ticks.row(key) is not none { @rolls.row((key.0, key.1)) is not none }
  }
}

pub spec fn State.has_no_ticks_for_the_missed(self) -> Bool {
  every key: (TripId, RollNumber) {
    if @rolls.row(key)?.status is some(:incomplete(_, missed)) {
      every id in missed { @ticks.row((key.0, key.1, id)) is none }
    }
  }
}

pub proof fn new_state_is_valid() {
  claim State {}.has_no_stray_ticks() and State {}.has_no_ticks_for_the_missed()
}

// `role` is an account's rank on the site, and `address` is the one that it signs in with.
pub fn State.may_start_trips(self, role: Int, address: Str?) -> Bool {
  if role >= Role.staff.rank() { return true }
  :only(addresses, domains) = @allow_list else return true
  own = Email.read(address else return false) else return false
  addresses.has("{own}") or domains.has(own.domain)
}

pub fn State.is_organizer(self, trip_id: Str, user_id: Str) -> Bool {
  // The rules and the mutations both rest on this, so only its claim would notice a slip.
  claim result == (@adults.get((trip_id, user_id)) is some(adult) and adult.role is :organizer)

  @adults.get((trip_id, user_id))?.role == :organizer
}

pub fn State.other_name(self, event: Event) -> RecordedName { @names.get(try event.other_adult()) }

pub fn State.has_open_roll(self, trip_id: Str) -> Bool {
  @rolls.count_by(it => it.open, trip_id) > 0
}

pub fn State.was_offered_or_seen(self, trip_id: Str, pupil_id: Str) -> Bool {
  claim result == any key: (TripId, Text) {
    key.0 == trip_id
      and @log.row(key) is some(entry)
      and entry.pupil_id == pupil_id
      and entry.event is :offered(_) | :accepted(_) | :ticked(_) | :spotted
  }

  entries = @log.all_with_key(it => it.pupil, (trip_id, pupil_id)).values()
  entries.any(entry => entry.event is :offered(_) | :accepted(_) | :ticked(_) | :spotted)
}

// This stays true if the sign-out is taken back.
pub fn State.was_signed_out(self, trip_id: Str, pupil_id: Str) -> Bool {
  claim result == any key: (TripId, Text) {
    key.0 == trip_id
      and @log.row(key) is some(entry)
      and entry.pupil_id == pupil_id
      and entry.event is :signed_out(_)
  }

  entries = @log.all_with_key(it => it.pupil, (trip_id, pupil_id)).values()
  entries.any(entry => entry.event is :signed_out(_))
}
