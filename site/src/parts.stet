// Small views that several of a trip's screens draw.
import icons { Icon }
import widgets/relative_time { RelativeTime }
import ../../src/board { PupilCard, Who }
import ../../src/team { Teammate }

// This draws nothing for oneself, or for an adult who has given no number.
pub view CallLink(adult: Teammate) {
  if not adult.is_me and Href.tel(adult.phone) is some(link) {
    <a class="button icon" href={link} aria-label="Call {adult.name}" title={adult.phone}>
      <Icon name={icons.phone}/>
    </a>
  }
}

pub fn name_or_you(adult: Who) -> Text {
  if adult.is_me { "you" } else { adult.name }
}

pub view LastSeen(pupil: PupilCard) {
  <span>
    if pupil.last_seen is some(seen) {
      "Seen by {name_or_you(seen.adult)}, "
      <RelativeTime at={seen.at} is_past={true}/>
    } else {
      "Not seen yet"
    }
  </span>
}
