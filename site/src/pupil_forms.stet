// An organizer's forms for editing a pupil, and for taking them off the list.
import calls
import editing { Draft }
import icons { Icon }
import widgets/dialog
import widgets/menus
import ../../src/board { PupilCard }
import ../../src/pupils
import ./collector_forms { CollectorsDialog }
import ./layout { Field }

type Form = details | collectors | taking_off

pub view PupilMenu(trip_id: Str, pupil: PupilCard) {
  var shown: Form? = none

  <menus.Menu>
    view label() { <Icon name={icons.pencil}/>"Edit" }
    <menus.MenuItem on.click={@shown = :details}>"Name and notes"</menus.MenuItem>
    <menus.MenuItem on.click={@shown = :collectors}>"Who may collect"</menus.MenuItem>
    <menus.MenuItem on.click={@shown = :taking_off}>"Take off the list"</menus.MenuItem>
  </menus.Menu>
  match @shown {
    some(:details) => <DetailsDialog
      key={pupil.id}
      trip_id={trip_id}
      pupil={pupil}
      on.close={@shown = none}
    />
    some(:collectors) => <CollectorsDialog
      key={pupil.id}
      trip_id={trip_id}
      pupil={pupil}
      on.close={@shown = none}
    />
    some(:taking_off) => <TakeOffDialog trip_id={trip_id} pupil={pupil} on.close={@shown = none}/>
    none => {}
  }
}

view DetailsDialog(trip_id: Str, pupil: PupilCard, on.close) {
  var draft = Draft.of(pupil.details)

  <dialog.AlertDialog aria-label="Edit a pupil" on.close={on.close()}>
    <form
      edits={edit @draft}
      key={pupil.id}
      data-never-store=""
      on.submit={
        await Server.pupils.update(trip_id, pupil.id, form)
        await on.close()
      }
    >
      <h2>"Edit a pupil"</h2>
      <Field label="Name" value={edit @draft.name} required/>
      <Field
        label="What to look for"
        placeholder="Red coat, glasses"
        value={edit @draft.description}
      />
      <div>
        <label>
          "Care note"
          <textarea placeholder="Inhaler in her bag" value={edit @draft.care_note}></textarea>
        </label>
      </div>
      <p class="muted">
        "A care note is shown only to organizers, the pupil's adult, and an adult they're offered to."
      </p>
      <footer>
        <button type="button" on.click={on.close()}>"Cancel"</button>
        <button class="primary">"Save"</button>
      </footer>
    </form>
  </dialog.AlertDialog>
}

view TakeOffDialog(trip_id: Str, pupil: PupilCard, on.close) {
  live decision = calls.deciding_on(pupil.adult.id)

  <dialog.AlertDialog aria-label="Take a pupil off the list" on.close={on.close()}>
    <form on.submit={await Server.pupils.take_off(trip_id, pupil.id, @decision.seen, form)}>
      <hgroup>
        <h2>"Take {pupil.details.name} off the list?"</h2>
        <p>"Nobody on this trip will be responsible for them, or count them."</p>
      </hgroup>
      <Field
        label="Reason, which every adult can read"
        name="reason"
        placeholder="Collected by her father"
        required
        autofocus
      />
      <footer>
        <button type="button" on.click={on.close()}>"Cancel"</button>
        <button class="danger">"Take off"</button>
      </footer>
    </form>
  </dialog.AlertDialog>
}
