// An organizer's forms for who may collect one pupil, or the whole class.
import editing { Draft }
import widgets/dialog
import widgets/toasts
import ../../share/collecting
import ../../src/board { PupilCard }
import ../../src/collectors

pub view CollectorsDialog(trip_id: Str, pupil: PupilCard, on.close) {
  var draft = Draft.of(collecting.as_typed(pupil.collectors else []))

  <dialog.AlertDialog aria-label="Who may collect {pupil.details.name}" on.close={on.close()}>
    <form
      edits={edit @draft}
      key={pupil.id}
      data-never-store=""
      on.submit={
        await Server.collectors.update(trip_id, pupil.id, form)
        await on.close()
      }
    >
      <h2>"Who may collect {pupil.details.name}?"</h2>
      <div>
        <label>
          "Collectors, one on each line" <textarea value={edit @draft} autofocus></textarea>
        </label>
      </div>
      <Guidance/>
      <footer>
        <button type="button" on.click={on.close()}>"Cancel"</button>
        <button class="primary">"Save"</button>
      </footer>
    </form>
  </dialog.AlertDialog>
}

pub view PasteCollectorsDialog(trip_id: Str, on.close) {
  <dialog.AlertDialog aria-label="Collectors for the class" on.close={on.close()}>
    <form
      data-never-store=""
      on.submit={
        await Server.collectors.paste(trip_id, form)
        toasts.show("Collectors saved", kind: :success)
        await on.close()
      }
    >
      <hgroup>
        <h2>"Who may collect each pupil?"</h2>
        <p>"Each line replaces that pupil's entries. You can paste from a spreadsheet."</p>
      </hgroup>
      <div>
        <label>
          "Pupils and their collectors"
          <textarea name="lines" placeholder="Ava: Sam Reed, Jo Reed" required autofocus></textarea>
        </label>
      </div>
      <Guidance/>
      <footer>
        <button type="button" on.click={on.close()}>"Cancel"</button>
        <button class="primary">"Save"</button>
      </footer>
    </form>
  </dialog.AlertDialog>
}

view Guidance() {
  <p class="muted">
    "Give a pupil up to six entries, and write “alone” if they may leave alone. Only those who can read their care note see these."
  </p>
}
