// The trip's rolls, and its handovers.
import locale
import router
import ../../src/history { Line, ListedRoll, PageStart }
import ./roll_panel { RollBadge, roll_title, roll_total }
import ./trip_layout { TripLayout }

// Each list has its own place in the address, so going back through one leaves the other as it is.
view HistoryScreen(
  trip_id: Text,
  roll: PageStart? = none,
  before: Text? = none,
) at "/trips/{trip_id}/history" in TripLayout {
  live page = await Server.history.roll_page(trip_id, roll)
  live moves = await Server.history.moves(trip_id, before)

  <h1>"History"</h1>
  <div class="columns">
    <section class="stack rolls">
      <h2>"Rolls"</h2>
      if @page.rolls.is_empty() { <p class="muted">"No roll has been called yet."</p> }
      <ul class="list">
        for listed in @page.rolls key listed.roll.number { <RollRow listed={listed}/> }
      </ul>
      if @page.older is some(older) {
        <a href={router.with_current_query("/trips/{trip_id}/history?roll={older}")}>
          "Older rolls"
        </a>
      }
    </section>
    <section class="stack">
      <h2>"Handovers and departures"</h2>
      if @moves.lines.is_empty() {
        <p class="muted">"Everyone is still with their first adult."</p>
      }
      <Timeline lines={@moves.lines}/>
      if @moves.older is some(older) {
        <a href={router.with_current_query("/trips/{trip_id}/history?before={older}")}>"Older"</a>
      }
    </section>
  </div>
}

view RollRow(listed: ListedRoll) {
  live roll = listed.roll

  <li>
    <div>
      <strong>{roll_title(@roll)}</strong>
      <small>"Called by {@roll.called_by}, {locale.date_time(@roll.began)}"</small>
      <small>{roll_total(@roll)}</small>
      if @roll.outcome is :incomplete {
        <p class="danger">"Not counted: {locale.list(listed.uncounted_names)}"</p>
      }
    </div>
    <RollBadge roll={@roll}/>
  </li>
}

// Each day's lines are under its date.
pub view Timeline(lines: [Line]) {
  <ol class="timeline">
    for i, line in lines key line.id {
      day = locale.moment_date(line.at, :full)
      if i == 0 or day != locale.moment_date(lines[i - 1].at, :full) { <li class="day">{day}</li> }
      <li>
        <small>{locale.moment_time(line.at)}</small>
        <div>
          <p>{line.text}</p>
          if not line.new_names.is_empty() { <span class="new-names">{line.new_names}</span> }
        </div>
      </li>
    }
  </ol>
}
