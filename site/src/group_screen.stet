// The screen that an adult keeps open all day, with the pupils in their care.
import avatar { Avatar }
import icons { Icon }
import ../../src/board { Board, PupilCard }
import ./handover_views { IncomingCard, OfferDialog, OutgoingNote }
import ./parts {
  CareNote, DeputyNotice, GoingHomeLink, LastSeen, PupilLink, is_coming_to_me, name_or_you,
}
import ./roll_panel { RollPanel }
import ./seeing
import ./tap_guard
import ./trip_layout { TripLayout }

view GroupScreen(trip_id: Text) at "/trips/{trip_id}" in TripLayout {
  live now = await Server.board.current(trip_id)
  live is_counting = @now.roll?.outcome == :open

  task guard_taps { tap_guard.listen() }

  task watch_the_boxes {
    restart on @now

    await tap_guard.note_any_move()
  }

  <div class="stack column" id="my-group">
    if not @is_counting {
      <DeputyNotice adults={@now.adults} team_link="/trips/{trip_id}/team"/>
    }
    if @now.pupils.is_empty() and @now.gone_home.is_empty() and @now.is_organizer {
      <FirstSteps trip_id={trip_id}/>
    } else {
      <RollPanel trip_id={trip_id} now={@now}/>

      // During a roll, an offer mustn't push a different pupil's box under someone's thumb.
      if not @is_counting { <Arrivals trip_id={trip_id} now={@now}/> }
      <MyPupils trip_id={trip_id} now={@now}/>
      if @is_counting { <Arrivals trip_id={trip_id} now={@now}/> }
    }
    <GoingHomeLink trip_id={trip_id}/>
  </div>
}

view Arrivals(trip_id: Str, now: Board) {
  if now.pupils.any(is_coming_to_me) {
    <div class="stack" id="arrivals">
      for pupil in now.pupils if is_coming_to_me(pupil) {
        handover = pupil.handover else continue
        <IncomingCard key={handover.id} trip_id={trip_id} pupil={pupil} handover={handover}/>
      }
    </div>
  }
}

view FirstSteps(trip_id: Str) {
  <h1>"Get the trip ready"</h1>
  <ol class="list">
    <li>
      <div>
        <strong>"1. Invite your chaperones"</strong>
        <small>"Send them a link, and let them in."</small>
      </div>
      <a class="button" href="/trips/{trip_id}/team">"Invite"</a>
    </li>
    <li>
      <div>
        <strong>"2. List the pupils"</strong>
        <small>"Paste the register, and give each an adult."</small>
      </div>
      <a class="button" href="/trips/{trip_id}/pupils">"List pupils"</a>
    </li>
  </ol>
}

view MyPupils(trip_id: Str, now: Board) {
  live mine = now.pupils.filter(pupil => pupil.adult.is_me)
  live open_roll = if now.roll?.outcome == :open { now.roll?.number } else { none }
  live ended_roll = if @open_roll is none { now.roll?.number } else { none }
  live left = @mine.count(pupil => pupil.is_uncounted)
  live arriving = now.pupils.count(is_coming_to_me)
  var offering: PupilCard? = none

  <section class="stack mine">
    <hgroup>
      <h1>
        "You have {@mine.size.with_noun("pupil", "pupils")}"
        if @open_roll is not none and @arriving > 0 {
          " " <a class="badge warning" href="#arrivals">"{@arriving} coming"</a>
        }
      </h1>
      if @mine.is_empty() {
        <p>"If someone hands you a pupil, they'll appear here for you to accept."</p>
      } else if @open_roll is not none and @left > 0 {
        <p class="danger">"{@left} left. Tick each as you see them."</p>
      } else if @open_roll is not none {
        <p class="success">"All of yours are counted."</p>
      } else if @left == 1 {
        <p class="danger">"1 of yours wasn't counted."</p>
      } else if @left > 1 {
        <p class="danger">"{@left} of yours weren't counted."</p>
      }
    </hgroup>
    <ul>
      for pupil in @mine {
        <PupilRow
          trip_id={trip_id}
          pupil={pupil}
          open_roll={@open_roll}
          ended_roll={@ended_roll}
          on.hand_over={@offering = pupil}
        />
      }
    </ul>
  </section>
  if @offering is some(pupil) {
    <OfferDialog
      key={pupil.id}
      trip_id={trip_id}
      now={now}
      pupil={pupil}
      on.close={@offering = none}
    />
  }
}

view PupilRow(trip_id: Str, pupil: PupilCard, open_roll: Int?, ended_roll: Int?, on.hand_over) {
  <li class.ticked={open_roll is not none and not pupil.is_uncounted}>
    <div class="line">
      if open_roll is some(number) {
        <TickBox trip_id={trip_id} number={number} pupil={pupil}/>
      } else {
        <PupilLine trip_id={trip_id} pupil={pupil} ended_roll={ended_roll}/>
      }
      if pupil.handover is none {
        <button
          class="ghost hand-over"
          aria-label="Hand over {pupil.details.name}"
          on.click={on.hand_over()}
        >
          <Icon name={icons.arrow_right_left}/>"Hand over"
        </button>
      }
    </div>
    <CareNote pupil={pupil}/>
    if pupil.handover is some(handover) {
      <OutgoingNote key={handover.id} trip_id={trip_id} pupil={pupil} handover={handover}/>
    }
  </li>
}

view PupilLine(trip_id: Str, pupil: PupilCard, ended_roll: Int?) {
  <div class="pupil">
    <Avatar name={pupil.details.name}/>
    <span class="words">
      <PupilLink trip_id={trip_id} pupil={pupil}/>
      if pupil.is_uncounted and ended_roll is some(number) {
        <span class="danger">"Not counted in roll {number}"</span>
      }
      <small><LastSeen pupil={pupil}/></small>
    </span>
  </div>
}

// The box answers at once, so that an adult can go down the line on a weak signal. But nothing
// turns green or is counted until the server has the tick.
view TickBox(trip_id: Str, number: Int, pupil: PupilCard) {
  live sending = seeing.unsent_tick(pupil.id)

  <label class="pupil" id="box-{pupil.id}">
    <input
      type="checkbox"
      aria-label="Tick {pupil.details.name}"
      checked={@sending else (pupil.ticked_by is not none)}
      on.change={seeing.set_ticked(pupil.id, trip_id, number, checked)}
    />
    <span class="words">
      <strong>{pupil.details.name}</strong>
      <small>
        if @sending is not none {
          "Sending…"
        } else if pupil.ticked_by is some(adult) {
          "Ticked by {name_or_you(adult)}"
        } else {
          <LastSeen pupil={pupil}/>
        }
      </small>
    </span>
  </label>
}
