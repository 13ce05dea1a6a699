// The whole list, where anyone can look up who has a pupil, and an organizer adds more.
import fields
import icons { Icon }
import extra/data_table
import widgets/dialog
import ../../src/board { PupilCard }
import ../../src/pupils
import ../../src/team { Teammate }
import ./collector_forms { PasteCollectorsDialog }
import ./parts { LastSeen }
import ./trip_layout { TripLayout }

view PupilsScreen(trip_id: Text) at "/trips/{trip_id}/pupils" in TripLayout {
  live now = await Server.board.current(trip_id)
  var is_adding = false
  var is_pasting = false

  <header>
    <hgroup><h1>"Pupils"</h1><p>"{@now.pupils.size} on the list"</p></hgroup>
    if @now.is_organizer {
      <div class="row">
        if not @now.pupils.is_empty() {
          <button on.click={@is_pasting = true}>"Who may collect"</button>
        }
        <button class="primary" on.click={@is_adding = true}>
          <Icon name={icons.user_plus}/>"Add pupils"
        </button>
      </div>
    }
  </header>
  <PupilTable
    trip_id={trip_id}
    cards={@now.pupils}
    adults={@now.adults}
    has_anyone_gone={not @now.gone_home.is_empty()}
  />
  if @is_adding {
    <AddPupilsDialog trip_id={trip_id} adults={@now.adults} on.close={@is_adding = false}/>
  }
  if @is_pasting {
    <PasteCollectorsDialog trip_id={trip_id} on.close={@is_pasting = false}/>
  }
}

// What the table searches and sorts by. It filters by the adult's id, since their name can change.
data Row { id: Text, name: Text, adult: Text, adult_id: Text, description: Text, seen: Moment? }

Row is fields.Fields

view PupilTable(trip_id: Str, cards: List<PupilCard>, adults: [Teammate], has_anyone_gone: Bool) {
  live choices = adults.map(it => data_table.FilterOption { value: it.id, label: it.name })
  live columns = [
    data_table.column("name", "Pupil", cell_class: "wrap", also_shows: ["description"]),
    data_table.column("adult", "With", cell_class: "wrap"),
    data_table.column(
      "adult_id",
      "With",
      filter: true,
      options: @choices,
      hidden: true,
      searchable: false,
    ),
    data_table.column("seen", "Last seen", cell_class: "wrap", searchable: false),
  ]

  live rows = cards.map(card => Row {
    id: card.id,
    name: card.details.name,
    adult: card.adult.name,
    adult_id: card.adult.id,
    description: card.details.description,
    seen: card.last_seen?.at,
  })

  live by_id = Map.of(cards, card => (card.id, card))
  live table = data_table.table(@rows, row => row.id, @columns, default_sort: "name")

  <div class="row">
    <data_table.Search table={@table} label="Find a pupil"/>
    <data_table.Filter table={@table} field="adult_id"/>
  </div>
  <data_table.Table
    table={@table}
    label="Pupils"
    cards={false}
    class="pupil-table"
    empty={
      if has_anyone_gone {
        "Nobody is left on the list."
      } else {
        "No pupils have been listed yet."
      }
    }
  >
    view cell(row, field) {
      card = @by_id.get(row.id) else return
      match field {
        "name" => {
          <a class="row-link" href="/trips/{trip_id}/pupils/{row.id}">{row.name}</a>
          <small>{row.description}</small>
        }
        "adult" => {
          "{row.adult} "
          if card.handover is some(handover) {
            <small class="warning">"offered to {handover.receiver.name}"</small>
          }
        }
        else => <small><LastSeen pupil={card}/></small>
      }
    }
  </data_table.Table>
  <data_table.Footer table={@table}/>
}

view AddPupilsDialog(trip_id: Str, adults: [Teammate], on.close) {
  <dialog.AlertDialog aria-label="New pupils" on.close={on.close()}>
    <form
      on.submit={
        await Server.pupils.add(trip_id, form)
        await on.close()
      }
    >
      <h2>"New pupils"</h2>
      <div>
        <label>
          "Names, one on each line" <textarea name="names" rows="6" required autofocus></textarea>
        </label>
      </div>
      <label>
        "Give them to"
        <select name="adult_id">
          <option value="">"Everyone: share out evenly"</option>
          for adult in adults {
            <option value={adult.id}>"{adult.name} (has {adult.pupil_count})"</option>
          }
        </select>
      </label>
      <p class="muted">
        "From then on a pupil moves only by a handover, so let your chaperones in first."
      </p>
      <footer>
        <button type="button" on.click={on.close()}>"Cancel"</button>
        <button class="primary">"Add to the list"</button>
      </footer>
    </form>
  </dialog.AlertDialog>
}
