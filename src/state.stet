// What the server saves, and the rules that it follows. Rows are held in memory, and each change is
// synced to a log on disk before the reply is sent.
import time
import server/members
import server/saved_state
import server/store
import ./roles { Role }
import ./rules

// A form shows the message that follows each `where`.
pub type UserName = Text
  where not it.is_blank() and it.char_count() <= 100, "Enter a name of up to 100 characters."

pub type TripName = Text
  where not it.is_blank() and it.char_count() <= 80, "Name the trip, in up to 80 characters."

pub type Phone = Text
  where it.size <= 30 and it.bytes.all(c => c is '0'..='9' | ' ' | '+' | '-' | '.' | '(' | ')'),
    "Enter a phone number, such as 07700 900123."

// These only say what the parts of a key are.
type UserId = Text
type TripId = Text

pub data Trip { name: TripName, date: time.Date }

pub type TripRole = organizer | chaperone

// Someone's place on one trip. Their phone number may be blank.
pub data Adult { role: TripRole, phone: Phone = "" }

pub data ByUser { user: store.Index<UserId> }

pub ByUser is store.Indexes<(TripId, UserId), Adult> {
  fn add_keys(edit self, key: (TripId, UserId), _adult: Adult) { @user.add(key.1) }
}

pub type State {
  // Show these to others, and not email addresses.
  pub names: store.Table<UserId, UserName> = store.Table(),
  pub trips: store.Table<TripId, Trip> = store.Table(),
  pub adults: store.Table<(TripId, UserId), Adult, store.InMemory, ByUser> = store.Table(),
}

pub State is store.Tables

pub const database = saved_state.Database<State>.new()

// Users sign in with an email address that they've shown is theirs. Their session is in a cookie.
pub const store_options: saved_state.Options = saved_state.Options {
  members: members.Options {
    token_transport: :cookie,
    names: :confirmed_emails,
    // So that an admin who leaves can be removed by another. Any admin can then demote or disable
    // the rest, so say that in your README.
    top_role: Role.admin.rank(),
  },
}

pub State is saved_state.Stored {
  keeps_members = true
  keeps_jobs = true
  staff_role = Role.staff.rank()  // The lowest rank for an export that takes `Staff`.

  // This runs after every change, whichever mutation, job or sign-up made it. If a rule is broken,
  // nothing is saved. rules.stet spells each one out, and state.tests breaks each on purpose.
  fn rules(before: State, after: State, edit tx: saved_state.Tx) {
    // A new table won't compile until it's listed here, as a reminder to give it a rule.
    State { names, trips: _, adults: _ } = after

    only_own_name = names.all_changes(before.names, (member_id, _, _) => member_id == tx.user_id)
    tx.guard_rule(
      "only staff can set someone else's name",
      only_own_name or tx.role >= Role.staff.rank(),
    )

    kept_trips = tx.keeps_rule(
      "only an organizer changes a trip",
      rules.organizers_change_trips(before, after, tx.user_id),
    )
    proved require kept_trips

    kept_adults = tx.keeps_rule(
      "only an organizer lets an adult in or gives a role",
      rules.organizers_choose_adults(before, after, tx.user_id),
    )
    proved require kept_adults
  }
}

pub fn State.is_organizer(self, trip_id: Str, user_id: Str) -> Bool {
  // The rules and the mutations both rest on this, so only its claim would notice a slip.
  claim result == (@adults.get((trip_id, user_id)) is some(adult) and adult.role is :organizer)

  @adults.get((trip_id, user_id))?.role == :organizer
}
