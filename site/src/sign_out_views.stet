// Signing a pupil out, and taking that back.
import calls { CallError }
import icons { Icon }
import locale
import widgets/dialog
import ../../share/collecting { Collector }
import ../../src/board { Departure, PupilCard }
import ../../src/sign_outs
import ./parts { CareNote }

// The form may have been closed by the time that this fails, so the message names the pupil. Their
// next sign-out clears it.
action sign_out(trip_id: Text, pupil_id: Text, name: Text, collector: Collector) {
  restart if running for pupil_id

  await Server.sign_outs.sign_out(trip_id, pupil_id, collector) catch error {
    if error.kind is not :unreachable { fail error }
    fail CallError { ..error, message: "{name} wasn't signed out. {error.message}" }
  }
}

// A sign-out can't be called back once it's pressed. So while one is on its way, this takes the
// place of the pupil's choices.
pub fn signing_out(pupil: PupilCard) -> Text? {
  sent = try Server.sign_outs.sign_out.pending.first_where(it => it.args.pupil_id == pupil.id)
  way: Text = if sent.args.collector is :person(name) { name } else { "go home alone" }
  "Signing {pupil.details.name} out to {way}…"
}

// The dialog goes with this button, so it closes once the pupil has left the adult's group.
pub view SignOutButton(trip_id: Str, pupil: PupilCard, is_counting: Bool) {
  var is_choosing = false

  if signing_out(pupil) is none {
    <button
      class="action"
      aria-label="Sign out {pupil.details.name}"
      on.click={@is_choosing = true}
    >
      <Icon name={icons.log_out}/>"Sign out"
    </button>
  }
  if @is_choosing {
    <SignOutDialog
      trip_id={trip_id}
      pupil={pupil}
      is_counting={is_counting}
      on.close={@is_choosing = false}
    />
  }
}

// The choices follow an organizer's changes, so nobody is offered who may no longer collect.
view SignOutDialog(trip_id: Str, pupil: PupilCard, is_counting: Bool, on.close) {
  live collectors = pupil.collectors else []
  live obstacle = collecting.obstacle(
    pupil.details.name,
    is_counting: is_counting,
    is_in_handover: pupil.handover is not none,
    collectors: @collectors,
  )

  live progress = signing_out(pupil)

  <dialog.AlertDialog aria-label="Sign a pupil out" on.close={on.close()}>
    <div class="stack signing-out">
      // The focus starts here, so that a long list of choices doesn't scroll the care note away.
      <h2 tabindex="-1" autofocus>"Who is collecting {pupil.details.name}?"</h2>
      <CareNote pupil={pupil}/>
      if @progress is some(words) {
        <p class="alert" role="status">{words}</p>
      } else if @obstacle is some(why) {
        <p class="alert warning">{why}</p>
      } else {
        <div class="collectors">
          for collector in @collectors key collecting.as_typed([collector]) {
            <button on.click={sign_out(trip_id, pupil.id, pupil.details.name, collector)}>
              if collector is :person(name) { {name} } else { "Go home alone" }
            </button>
          }
        </div>
      }
      <button class="ghost end" on.click={on.close()}>
        if @progress is none { "Cancel" } else { "Close" }
      </button>
    </div>
  </dialog.AlertDialog>
}

// Draw this with the sign-out's id as its key, so that an answer can't go to a later one.
pub view DepartureRow(trip_id: Str, departure: Departure) {
  // The list moves down as others go home, so a thumb may land on the wrong line.
  fn take_back() {
    if await dialog.confirm(
      "Take back {departure.name}'s sign-out?",
      detail: "They'll be back on the list, with the adult who signed them out.",
      accept: "Take it back",
    ) {
      await Server.sign_outs.take_back(trip_id, departure.pupil_id, departure.id)
    }
  }

  <li class="departure">
    <div>
      <p><a href="/trips/{trip_id}/pupils/{departure.pupil_id}">{departure.line}</a></p>
      <small>{locale.date_time(departure.at)}</small>
    </div>
    if departure.may_take_back {
      <button
        class="action"
        aria-label="Take back {departure.name}'s sign-out"
        on.click={await take_back()}
      >
        "Take back"
      </button>
    }
  </li>
}
