// The whole trip at a glance: who is in mid-handover, who hasn't been counted, and every group.
import avatar { Avatar }
import icons { Icon }
import ../../src/board { Board, PupilCard }
import ../../src/team { Teammate }
import ./latest_roll { Stage, stage_of }
import ./parts { CallLinkFor, GoingHomeLink, HandoverAge, LastSeen, PupilLink, name_or_you }
import ./roll_panel { RollPanel }
import ./trip_layout { TripLayout }

view OverviewScreen(trip_id: Text) at "/trips/{trip_id}/everyone" in TripLayout {
  live now = await Server.board.current(trip_id)

  <h1 class="sr-only">"Everyone"</h1>
  <RollPanel trip_id={trip_id} now={@now}/>
  <div class="row"><GoingHomeLink trip_id={trip_id}/></div>
  <div class="columns">
    <InHandover trip_id={trip_id} now={@now}/>
    <Uncounted trip_id={trip_id} now={@now}/>
  </div>
  <section class="stack">
    <h2>"Groups"</h2>
    <div class="groups">
      for adult in @now.adults {
        <GroupCard
          trip_id={trip_id}
          adult={adult}
          pupils={@now.pupils.filter(pupil => pupil.adult.id == adult.id)}
          stage={stage_of(@now)}
        />
      }
    </div>
  </section>
}

view Uncounted(trip_id: Str, now: Board) {
  live stage = stage_of(now)
  live pupils = now.pupils.filter(pupil => @stage.standing(pupil).is_not_yet_counted())

  <section class="uncounted">
    <h2>
      "Not yet counted "
      if not @pupils.is_empty() { <span class="badge danger">"{@pupils.size}"</span> }
    </h2>
    if @stage is :uncalled {
      <p class="muted">"Once a roll is called, pupils stay here until they're ticked."</p>
    } else if @pupils.is_empty() and now.roll?.outcome != :incomplete {
      <p class="muted">"Everyone was ticked in the latest roll."</p>
    }
    <ul class="list">
      for pupil in @pupils {
        <li>
          <div>
            <p><PupilLink trip_id={trip_id} pupil={pupil}/>" with {name_or_you(pupil.adult)}"</p>
            <small><LastSeen pupil={pupil}/></small>
          </div>
          <CallLinkFor who={pupil.adult} adults={now.adults}/>
        </li>
      }
      for absentee in now.absentees {
        <li>
          <p class="absentee">"{absentee.name} wasn't counted. {absentee.how_they_left}"</p>
        </li>
      }
    </ul>
  </section>
}

view InHandover(trip_id: Str, now: Board) {
  live pupils = now.pupils.filter(pupil => pupil.handover is not none)

  <section class="in-handover">
    <h2>
      "In mid-handover "
      if not @pupils.is_empty() { <span class="badge warning">"{@pupils.size}"</span> }
    </h2>
    if @pupils.is_empty() { <p class="muted">"Nobody is between groups."</p> }
    <ul class="list">
      for pupil in @pupils {
        handover = pupil.handover else continue
        <li>
          <div>
            <p>
              <PupilLink trip_id={trip_id} pupil={pupil}/>
              " from {name_or_you(pupil.adult)} to {name_or_you(handover.receiver)}"
            </p>
            <small><HandoverAge key={handover.id} handover={handover}/></small>
            <small><LastSeen pupil={pupil}/></small>
          </div>
          <CallLinkFor who={handover.receiver} adults={now.adults}/>
        </li>
      }
    </ul>
  </section>
}

view GroupCard(trip_id: Str, adult: Teammate, pupils: [PupilCard], stage: Stage) {
  live counted = pupils.count(pupil => stage.standing(pupil).is_ticked())

  <div class="card stack group">
    <div class="row">
      <Avatar name={adult.name}/>
      <h3>{adult.name}</h3>
      if stage.is_counting() and not pupils.is_empty() {
        <span
          class="badge end"
          class.success={@counted == pupils.size}
          class.danger={@counted < pupils.size}
        >
          "{@counted} of {pupils.size}"
        </span>
      } else {
        <span class="badge end">{pupils.size.with_noun("pupil", "pupils")}</span>
      }
    </div>
    <div class="names">
      for pupil in pupils {
        standing = stage.standing(pupil)
        has_check_mark = stage.is_counting() and standing.is_ticked()
        <a
          href="/trips/{trip_id}/pupils/{pupil.id}"
          class.ticked={has_check_mark}
          class.missing={standing.is_missing()}
        >
          if has_check_mark { <Icon name={icons.check}/> }
          {pupil.details.name}
          if pupil.handover is not none { <Icon name={icons.arrow_right_left}/> }
        </a>
      }
    </div>
  </div>
}
