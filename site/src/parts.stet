// Small views that several of a trip's screens draw.
import icons { Icon }
import widgets/relative_time { RelativeTime }
import ../../src/board { OpenHandover, PupilCard, Who }
import ../../src/team { Teammate }

// This draws nothing for oneself, or for an adult who has given no number.
pub view CallLink(adult: Teammate) {
  if not adult.is_me and Href.tel(adult.phone) is some(link) {
    <a class="button icon" href={link} aria-label="Call {adult.name}" title={adult.phone}>
      <Icon name={icons.phone}/>
    </a>
  }
}

// The same for an adult whom a pupil's card names, since the card doesn't have their number.
pub view CallLinkFor(who: Who, adults: [Teammate]) {
  adult = adults.first_where(it => it.id == who.id) else return

  <CallLink key={adult.id} adult={adult}/>
}

// This draws nothing unless the viewer is the trip's one organizer, and has someone to promote.
pub view DeputyNotice(adults: [Teammate], team_link: Href? = none) {
  live organizers = adults.filter(adult => adult.role is :organizer)

  if @organizers is [only] and only.is_me and adults.size > 1 {
    <div class="alert warning deputy">
      <p>
        "You're the only organizer. If you can't sign in, nobody can call a roll or hand over your pupils. Make another adult an organizer."
      </p>
      if team_link is some(link) { <a href={link}>"Go to Team"</a> }
    </div>
  }
}

pub fn name_or_you(adult: Who) -> Text {
  if adult.is_me { "you" } else { adult.name }
}

pub fn is_coming_to_me(pupil: PupilCard) -> Bool {
  pupil.handover is some(handover) and handover.receiver.is_me
}

pub view LastSeen(pupil: PupilCard) {
  <span>
    if pupil.last_seen is some(seen) {
      "Seen by {name_or_you(seen.adult)}, "
      <RelativeTime at={seen.at} is_past={true}/>
    } else {
      "Not seen yet"
    }
  </span>
}

pub view PupilLink(trip_id: Str, pupil: PupilCard) {
  <a class="pupil-link" href="/trips/{trip_id}/pupils/{pupil.id}">{pupil.details.name}</a>
}

pub view GoingHomeLink(trip_id: Str) {
  <a class="button" href="/trips/{trip_id}/going-home"><Icon name={icons.house}/>"Going home"</a>
}

pub view CareNote(pupil: PupilCard) {
  if not pupil.details.care_note.is_blank() {
    <p class="care-note"><Icon name={icons.heart_pulse}/>{pupil.details.care_note}</p>
  }
}

// This draws nothing for an adult who may not know.
pub view WaysHome(pupil: PupilCard) {
  collectors = pupil.collectors else return
  ways = collectors.map(it => if it is :person(name) { Text("with {name}") } else { Text("alone") })

  if ways.is_empty() {
    <p class="ways-home muted">"Nobody is named to collect {pupil.details.name}."</p>
  } else {
    <p class="ways-home">"May go home {ways.join(", or ")}"</p>
  }
}

// A child who takes longer than this to walk between two groups needs looking for.
const overdue_after = 5m

pub view HandoverAge(handover: OpenHandover) {
  var is_overdue = false

  task watch_the_clock {
    while Clock.now() < handover.offered_at + overdue_after { await sleep(5s) }
    @is_overdue = true
  }

  <span>
    "Offered " <RelativeTime at={handover.offered_at} is_past={true}/>
    if @is_overdue { " " <strong class="badge danger">"Overdue"</strong> }
  </span>
}
