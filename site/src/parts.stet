// Small views that several of a trip's screens draw.
import icons { Icon }
import ../../src/team { Teammate }

// This draws nothing for oneself, or for an adult who has given no number.
pub view CallLink(adult: Teammate) {
  if not adult.is_me and Href.tel(adult.phone) is some(link) {
    <a class="button icon" href={link} aria-label="Call {adult.name}" title={adult.phone}>
      <Icon name={icons.phone}/>
    </a>
  }
}
