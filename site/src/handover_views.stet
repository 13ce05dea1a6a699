// Offering a pupil, and answering or withdrawing the offer.
import avatar { Avatar }
import calls
import icons { Icon }
import widgets/dialog
import ../../src/board { Board, OpenHandover, PupilCard, Who }
import ../../src/handovers
import ./parts { CareNote, HandoverAge, PupilLink, name_or_you }
import ./seeing

// `pupil` is as they were when the dialog opened, so the server can tell if they've moved since.
pub view OfferDialog(trip_id: Str, now: Board, pupil: PupilCard, on.close) {
  live giver = Who {
    ..pupil.adult,
    name: now.adults.first_where(it => it.id == pupil.adult.id)?.name else pupil.adult.name,
  }

  live receivers = now.adults.filter(adult => adult.id != pupil.adult.id)
  live companions = now.pupils.filter(other => {
    other.adult.id == pupil.adult.id and other.id != pupil.id and other.handover is none
  })

  fn offer(receiver_id: Text?, companion_ids: List<Text>) {
    chosen = receiver_id else fail calls.invalid("Choose the adult who is taking them.")
    await Server.handovers.offer(trip_id, pupil.adult.id, chosen, [pupil.id] + companion_ids)
    await on.close()
  }

  <dialog.AlertDialog aria-label="Offer a handover" on.close={on.close()}>
    // allow(unchecked-edit): The fields only choose people, and start out blank.
    <form on.submit={await offer(form)}>
      <hgroup>
        <h2>"Who is taking {pupil.details.name}?"</h2>
        <p>"They stay with {name_or_you(@giver)} until the handover is accepted."</p>
      </hgroup>
      if @receivers.is_empty() {
        <p class="alert">"There's no other adult on this trip yet."</p>
      }
      <div class="choices" role="radiogroup" aria-label="Adults">
        for adult in @receivers {
          <label>
            <input type="radio" name="receiver_id" value={adult.id} aria-label="To {adult.name}"/>
            <span>{adult.name}</span>
            <small>"has {adult.pupil_count}"</small>
          </label>
        }
      </div>
      if not @companions.is_empty() { <Companions pupils={@companions}/> }
      <footer>
        <button type="button" on.click={on.close()}>"Cancel"</button>
        <button class="primary">"Offer"</button>
      </footer>
    </form>
  </dialog.AlertDialog>
}

view Companions(pupils: [PupilCard]) {
  <details>
    <summary>"Others are going too"</summary>
    <div class="choices">
      for pupil in pupils {
        <label>
          <input
            type="checkbox"
            name="companion_ids"
            value={pupil.id}
            aria-label="Also {pupil.details.name}"
          />
          <span>{pupil.details.name}</span>
        </label>
      }
    </div>
  </details>
}

// What the receiver sees.
pub view IncomingCard(trip_id: Str, pupil: PupilCard, handover: OpenHandover) {
  // Accepting can't be undone, and has to mean that the child has really arrived.
  fn accept() {
    detail = "Once you accept, you're responsible for them, and {pupil.adult.name} isn't."
    if await dialog.confirm(
      "Can you see {pupil.details.name}?",
      detail: detail,
      accept: "Yes, I have them",
      decline: "Not yet",
    ) {
      await seeing.accept(trip_id, pupil.id, handover.id)
    }
  }

  <div class="incoming">
    <div class="who">
      <Avatar name={pupil.details.name}/>
      <div>
        <p><PupilLink trip_id={trip_id} pupil={pupil}/>" is coming from {pupil.adult.name}"</p>
        if not pupil.details.description.is_blank() {
          <p>"Look for: {pupil.details.description}"</p>
        }
        <small><HandoverAge handover={handover}/></small>
      </div>
    </div>
    <CareNote pupil={pupil}/>
    <div class="row answers">
      <button class="primary" aria-label="Accept {pupil.details.name}" on.click={await accept()}>
        <Icon name={icons.check}/>"Accept"
      </button>
      <button
        aria-label="Decline {pupil.details.name}"
        on.click={await Server.handovers.decline(trip_id, pupil.id, handover.id)}
      >
        "Decline"
      </button>
    </div>
  </div>
}

// What everyone else sees.
pub view OutgoingNote(trip_id: Str, pupil: PupilCard, handover: OpenHandover) {
  <div class="outgoing">
    <div>
      <p>"Still with {name_or_you(pupil.adult)} until {handover.receiver.name} accepts"</p>
      <small><HandoverAge handover={handover}/></small>
    </div>
    if pupil.may_offer {
      <button
        aria-label="Withdraw the offer of {pupil.details.name}"
        on.click={await Server.handovers.withdraw(trip_id, pupil.id, handover.id)}
      >
        "Withdraw"
      </button>
    }
  </div>
}
