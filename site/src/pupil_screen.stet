// One pupil: who has them, who saw them last, and their day so far.
import avatar { Avatar }
import icons { Icon }
import ../../src/board { Board, PupilCard }
import ../../src/history
import ./handover_views { IncomingCard, OfferDialog, OutgoingNote }
import ./history_screen { Timeline }
import ./latest_roll { stage_of }
import ./parts { CallLinkFor, CareNote, LastSeen, WaysHome, name_or_you }
import ./pupil_forms { PupilMenu }
import ./seeing
import ./sign_out_views { DepartureRow }
import ./trip_layout { TripLayout }

view PupilScreen(
  trip_id: Text,
  pupil_id: Text,
  before: Text? = none,
) at "/trips/{trip_id}/pupils/{pupil_id}" in TripLayout {
  live now = await Server.board.current(trip_id)
  live past = await Server.history.of_pupil(trip_id, pupil_id, before)

  <div class="stack column">
    if @now.pupils.first_where(it => it.id == pupil_id) is some(pupil) {
      <header>
        <hgroup>
          <h1>{pupil.details.name}</h1>
          if not pupil.details.description.is_blank() { <p>{pupil.details.description}</p> }
        </hgroup>
        if @now.is_organizer { <PupilMenu trip_id={trip_id} pupil={pupil}/> }
      </header>
      <Whereabouts trip_id={trip_id} now={@now} pupil={pupil}/>
      if pupil.handover is some(handover) and handover.receiver.is_me {
        <IncomingCard key={handover.id} trip_id={trip_id} pupil={pupil} handover={handover}/>
      } else {
        <CareNote pupil={pupil}/>
      }
      <WaysHome pupil={pupil}/>
    } else if @now.gone_home.first_where(it => it.pupil_id == pupil_id) is some(departure) {
      <header><hgroup><h1>{departure.name}</h1><p>"Gone home"</p></hgroup></header>
      <ul class="list">
        <DepartureRow key={departure.id} trip_id={trip_id} departure={departure}/>
      </ul>
    } else {
      <h1>"This pupil isn't on the list"</h1>
    }
    <section class="stack">
      <h2>"History"</h2>
      <Timeline lines={@past.lines}/>
      if @past.older is some(older) {
        <a href="/trips/{trip_id}/pupils/{pupil_id}?before={older}">"Older"</a>
      }
    </section>
  </div>
}

view Whereabouts(trip_id: Str, now: Board, pupil: PupilCard) {
  live standing = stage_of(now).standing(pupil)
  var offering: PupilCard? = none

  <div class="card stack whereabouts">
    <div class="adult">
      <Avatar name={pupil.adult.name}/>
      <h2>"With {name_or_you(pupil.adult)}"</h2>
      <CallLinkFor who={pupil.adult} adults={now.adults}/>
    </div>
    <p><Icon name={icons.eye}/><LastSeen pupil={pupil}/></p>
    if now.roll is some(roll) {
      if @standing is :ticked(adult) {
        <p class="success">
          <Icon name={icons.circle_check}/>"Ticked in roll {roll.number} by {name_or_you(adult)}"
        </p>
      } else if @standing.is_not_yet_counted() {
        <p class="danger"><Icon name={icons.circle_dashed}/>"Not counted in roll {roll.number}"</p>
      }
    }
    if pupil.handover is some(handover) and not handover.receiver.is_me {
      <OutgoingNote key={handover.id} trip_id={trip_id} pupil={pupil} handover={handover}/>
    }
    <div class="row">
      <button on.click={await seeing.report(trip_id, pupil.id)}>
        <Icon name={icons.eye}/>"I see them now"
      </button>
      if pupil.may_offer and pupil.handover is none {
        <button on.click={@offering = pupil}>
          <Icon name={icons.arrow_right_left}/>"Hand over"
        </button>
      }
    </div>
  </div>
  if @offering is some(offered) {
    <OfferDialog trip_id={trip_id} now={now} pupil={offered} on.close={@offering = none}/>
  }
}
