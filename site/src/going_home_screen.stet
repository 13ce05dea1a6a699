// The screen for the gate: who is still to go home, and who has gone.
import ../../src/board { Board, PupilCard }
import ./latest_roll { stage_of }
import ./parts { CallLinkFor, CareNote, PupilLink, WaysHome }
import ./sign_out_views { DepartureRow, SignOutButton, signing_out }
import ./trip_layout { TripLayout }

view GoingHomeScreen(trip_id: Text) at "/trips/{trip_id}/going-home" in TripLayout {
  live now = await Server.board.current(trip_id)
  live mine = @now.pupils.filter(pupil => pupil.adult.is_me)
  live others = @now.pupils.filter(pupil => not pupil.adult.is_me)

  <div class="stack column">
    <hgroup>
      <h1>"Going home"</h1>
      <p class="progress" role="status">{progress(@now.gone_home.size, @now.pupils.size)}</p>
    </hgroup>
    if not @mine.is_empty() {
      <section class="my-pupils">
        <h2>"My pupils"</h2>
        <ul class="list">
          for pupil in @mine {
            <MyPupil trip_id={trip_id} pupil={pupil} is_counting={stage_of(@now).is_counting()}/>
          }
        </ul>
      </section>
    }
    if not @others.is_empty() {
      <section class="other-pupils">
        <h2>"With other adults"</h2>
        <ul class="list">
          for pupil in @others {
            <OtherPupil trip_id={trip_id} now={@now} pupil={pupil}/>
          }
        </ul>
      </section>
    }
    if not @now.gone_home.is_empty() {
      <section class="gone-home">
        <h2>"Gone home"</h2>
        <ul class="list">
          for departure in @now.gone_home {
            <DepartureRow trip_id={trip_id} departure={departure}/>
          }
        </ul>
      </section>
    }
  </div>
}

table progress(gone: Size, left: Size) -> Text {
  0 | 0 => "No pupils are on the list."
  1 | 0 => "The only pupil has gone home."
  _ | 0 => "All {gone} have gone home."
  _ | _ => "{gone} of {gone + left} gone home"
}

view MyPupil(trip_id: Str, pupil: PupilCard, is_counting: Bool) {
  <li>
    <div class="about">
      <p><PupilLink trip_id={trip_id} pupil={pupil}/></p>
      <WaysHome pupil={pupil}/>
      <CareNote pupil={pupil}/>
      if signing_out(pupil) is some(words) { <p class="warning" role="status">{words}</p> }
    </div>
    <SignOutButton trip_id={trip_id} pupil={pupil} is_counting={is_counting}/>
  </li>
}

view OtherPupil(trip_id: Str, now: Board, pupil: PupilCard) {
  <li>
    <div class="about">
      <p><PupilLink trip_id={trip_id} pupil={pupil}/>" with {pupil.adult.name}"</p>
      <WaysHome pupil={pupil}/>
    </div>
    <CallLinkFor who={pupil.adult} adults={now.adults}/>
  </li>
}
