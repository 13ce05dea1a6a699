// How the latest roll stands, with an organizer's buttons for calling and ending one.
import icons { Icon }
import widgets/dialog
import widgets/relative_time { RelativeTime }
import ../../src/board { Board, PupilCard }
import ../../src/rolls { RollSummary }
import ./latest_roll { Stage, stage_of }
import ./layout { Field }

pub fn roll_title(roll: RollSummary) -> Text {
  if roll.place.is_empty() { "Roll {roll.number}" } else { "Roll {roll.number}: {roll.place}" }
}

pub fn roll_total(roll: RollSummary) -> Text {
  "{roll.counted} of {roll.counted + roll.uncounted.size} counted"
}

pub view RollBadge(roll: RollSummary) {
  match roll.outcome {
    :open if roll.uncounted.is_empty() => <span class="badge success">"All ticked"</span>
    :open => <span class="badge primary">"Counting now"</span>
    :complete => <span class="badge success">"Complete"</span>
    :incomplete => <span class="badge danger">"Incomplete"</span>
  }
}

pub view RollPanel(trip_id: Str, now: Board) {
  live stage = stage_of(now)

  <div class="roll {now.roll?.outcome.name else "uncalled"}">
    <div class="standing">
      if now.roll is some(roll) {
        <p class="about">
          <RollBadge roll={roll}/>
          <span>"{roll_title(roll)}, " <RelativeTime at={roll.began} is_past={true}/></span>
        </p>
        <p class="total" role="status">{roll_total(roll)}</p>
        latecomers = now.pupils.count(pupil => @stage.standing(pupil) is :listed_since)
        if latecomers > 0 {
          <p class="danger">"{latecomers} listed since, and not yet counted"</p>
        }
      } else {
        <p>"No roll has been called yet."</p>
      }
      if @stage.is_counting() { <Tally pupils={now.pupils} stage={@stage}/> }
    </div>
    if now.is_organizer {
      <RollButtons trip_id={trip_id} latest={now.roll} stage={@stage}/>
    }
  </div>
}

// A dot for each pupil, so that one missing child stands out as a bar that's 97% full wouldn't.
view Tally(pupils: [PupilCard], stage: Stage) {
  live counted = pupils.count(pupil => stage.standing(pupil).is_ticked())

  <div class="tally" aria-hidden="true">
    for place in 0..pupils.size { <i class.counted={place < @counted}></i> }
  </div>
}

view RollButtons(trip_id: Str, latest: RollSummary?, stage: Stage) {
  // The number is fixed as the dialog opens, so that it can't wipe out a roll that's called
  // meanwhile.
  var calling: Int? = none

  fn start_calling() { @calling = (latest?.number else 0) + 1 }

  <div class="row">
    if stage.is_counting() and latest is some(roll) {
      if roll.uncounted.is_empty() {
        <button class="primary" on.click={await Server.rolls.complete(trip_id, roll.number)}>
          <Icon name={icons.check_check}/>"Complete the roll"
        </button>
      } else {
        <EndEarly key={roll.number} trip_id={trip_id} roll={roll}/>
      }
      <button on.click={start_calling()}>"New roll"</button>
    } else {
      <button class="primary" on.click={start_calling()}>
        <Icon name={icons.megaphone}/>"Call a roll"
      </button>
    }
  </div>
  if @calling is some(number) {
    <CallRollDialog
      trip_id={trip_id}
      number={number}
      ends_another={stage.is_counting()}
      on.close={@calling = none}
    />
  }
}

// This doesn't use dialog.confirm, whose words wouldn't follow the ticks that come and go
// meanwhile.
view EndEarly(trip_id: Str, roll: RollSummary) {
  var is_asking = false

  <button on.click={@is_asking = true}>"End early"</button>
  if @is_asking {
    <dialog.AlertDialog aria-label="End this roll?" on.close={@is_asking = false}>
      <form on.submit={await Server.rolls.end_early(trip_id, roll.number)}>
        <h2>"End this roll?"</h2>
        <p role="status">
          "It will be recorded as incomplete, with {roll.uncounted.size} not counted."
        </p>
        <footer>
          <button type="button" autofocus on.click={@is_asking = false}>"Cancel"</button>
          <button class="danger">"End as incomplete"</button>
        </footer>
      </form>
    </dialog.AlertDialog>
  }
}

view CallRollDialog(trip_id: Str, number: Int, ends_another: Bool, on.close) {
  <dialog.AlertDialog aria-label="Call roll {number}" on.close={on.close()}>
    <form
      on.submit={
        await Server.rolls.call(trip_id, number, form)
        await on.close()
      }
    >
      <h2>"Call roll {number}"</h2>
      if ends_another {
        <p class="alert warning">"This ends the open roll, and everyone is counted afresh."</p>
      }
      <Field label="Where are you? (optional)" name="place" placeholder="On the coach" autofocus/>
      <footer>
        <button type="button" on.click={on.close()}>"Cancel"</button>
        <button class="primary">"Start counting"</button>
      </footer>
    </form>
  </dialog.AlertDialog>
}
