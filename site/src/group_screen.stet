// The screen that an adult keeps open all day, with the pupils in their care.
import avatar { Avatar }
import icons { Icon }
import ../../src/board { Board, PupilCard }
import ./handover_views { IncomingCard, OfferDialog, OutgoingNote }
import ./latest_roll { Stage, Standing, stage_of }
import ./parts {
  CareNote, DeputyNotice, GoingHomeLink, LastSeen, PupilLink, is_coming_to_me, name_or_you,
}
import ./roll_panel { RollPanel }
import ./seeing
import ./tap_guard
import ./trip_layout { TripLayout }

view GroupScreen(trip_id: Text) at "/trips/{trip_id}" in TripLayout {
  live now = await Server.board.current(trip_id)
  live stage = stage_of(@now)

  task guard_taps { tap_guard.listen() }

  task watch_the_boxes {
    restart on @now

    await tap_guard.note_any_move()
  }

  <div class="stack column" id={tap_guard.screen_id}>
    if not @stage.is_counting() {
      <DeputyNotice adults={@now.adults} team_link="/trips/{trip_id}/team"/>
    }
    if @now.pupils.is_empty() and @now.gone_home.is_empty() and @now.is_organizer {
      <FirstSteps trip_id={trip_id}/>
    } else {
      <RollPanel trip_id={trip_id} now={@now}/>

      // During a roll, an offer mustn't push a different pupil's box under someone's thumb.
      if not @stage.is_counting() { <Arrivals trip_id={trip_id} now={@now}/> }
      <MyPupils trip_id={trip_id} now={@now}/>
      if @stage.is_counting() { <Arrivals trip_id={trip_id} now={@now}/> }
    }
    <GoingHomeLink trip_id={trip_id}/>
  </div>
}

view Arrivals(trip_id: Str, now: Board) {
  if now.pupils.any(is_coming_to_me) {
    <div class="stack" id="arrivals">
      for pupil in now.pupils if is_coming_to_me(pupil) {
        handover = pupil.handover else continue
        <IncomingCard key={handover.id} trip_id={trip_id} pupil={pupil} handover={handover}/>
      }
    </div>
  }
}

view FirstSteps(trip_id: Str) {
  <h1>"Get the trip ready"</h1>
  <ol class="list">
    <li>
      <div>
        <strong>"1. Invite your chaperones"</strong>
        <small>"Send them a link, and let them in."</small>
      </div>
      <a class="button" href="/trips/{trip_id}/team">"Invite"</a>
    </li>
    <li>
      <div>
        <strong>"2. List the pupils"</strong>
        <small>"Paste the register, and give each an adult."</small>
      </div>
      <a class="button" href="/trips/{trip_id}/pupils">"List pupils"</a>
    </li>
  </ol>
}

view MyPupils(trip_id: Str, now: Board) {
  live mine = now.pupils.filter(pupil => pupil.adult.is_me)
  live stage = stage_of(now)
  live left = @mine.count(pupil => @stage.standing(pupil).is_missing())
  live arriving = now.pupils.count(is_coming_to_me)
  var offering: PupilCard? = none

  <section class="stack mine">
    <hgroup>
      <h1>
        "You have {@mine.size.with_noun("pupil", "pupils")}"
        if @stage.is_counting() and @arriving > 0 {
          " " <a class="badge warning" href="#arrivals">"{@arriving} coming"</a>
        }
      </h1>
      if @mine.is_empty() {
        <p>"If someone hands you a pupil, they'll appear here for you to accept."</p>
      } else if @stage.is_counting() and @left > 0 {
        <p class="danger">"{@left} left. Tick each as you see them."</p>
      } else if @stage.is_counting() {
        <p class="success">"All of yours are counted."</p>
      } else if @left == 1 {
        <p class="danger">"1 of yours wasn't counted."</p>
      } else if @left > 1 {
        <p class="danger">"{@left} of yours weren't counted."</p>
      }
    </hgroup>
    <ul>
      for pupil in @mine {
        <PupilRow trip_id={trip_id} pupil={pupil} stage={@stage} on.hand_over={@offering = pupil}/>
      }
    </ul>
  </section>
  if @offering is some(pupil) {
    <OfferDialog
      key={pupil.id}
      trip_id={trip_id}
      now={now}
      pupil={pupil}
      on.close={@offering = none}
    />
  }
}

view PupilRow(trip_id: Str, pupil: PupilCard, stage: Stage, on.hand_over) {
  live standing = stage.standing(pupil)

  <li class.ticked={stage.is_counting() and @standing.is_ticked()}>
    <div class="line">
      if stage is :counting(number) {
        <TickBox trip_id={trip_id} number={number} pupil={pupil} standing={@standing}/>
      } else {
        <PupilLine trip_id={trip_id} pupil={pupil} standing={@standing}/>
      }
      if pupil.handover is none {
        <button
          class="ghost hand-over"
          aria-label="Hand over {pupil.details.name}"
          on.click={on.hand_over()}
        >
          <Icon name={icons.arrow_right_left}/>"Hand over"
        </button>
      }
    </div>
    <CareNote pupil={pupil}/>
    if pupil.handover is some(handover) {
      <OutgoingNote key={handover.id} trip_id={trip_id} pupil={pupil} handover={handover}/>
    }
  </li>
}

view PupilLine(trip_id: Str, pupil: PupilCard, standing: Standing) {
  <div class="pupil">
    <Avatar name={pupil.details.name}/>
    <span class="words">
      <PupilLink trip_id={trip_id} pupil={pupil}/>
      if standing is :missed(number) {
        <span class="danger">"Not counted in roll {number}"</span>
      }
      <small><LastSeen pupil={pupil}/></small>
    </span>
  </div>
}

// The box answers at once, so that an adult can go down the line on a weak signal. But nothing
// turns green or is counted until the server has the tick.
view TickBox(trip_id: Str, number: Int, pupil: PupilCard, standing: Standing) {
  live sending = seeing.unsent_tick_or_untick(pupil.id)

  <label class="pupil" id={tap_guard.box_id(pupil.id)}>
    <input
      type="checkbox"
      aria-label="Tick {pupil.details.name}"
      checked={@sending else standing.is_ticked()}
      on.change={seeing.set_ticked(pupil.id, trip_id, number, checked)}
    />
    <span class="words">
      <strong>{pupil.details.name}</strong>
      <small>
        if @sending is not none {
          "Sending…"
        } else if standing is :ticked(adult) {
          "Ticked by {name_or_you(adult)}"
        } else {
          <LastSeen pupil={pupil}/>
        }
      </small>
    </span>
  </label>
}
