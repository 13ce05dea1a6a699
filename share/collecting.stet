// The ways in which an organizer lets a pupil go home.

pub type CollectorName = Text where not it.is_blank() and it.char_count() <= 60
pub type Collector = alone | person(CollectorName)
pub type Collectors = List<Collector> where it.size <= 6

// The entries as an organizer would type them, with one on each line.
pub fn as_typed(collectors: [Collector]) -> Text {
  collectors
    .map(collector => if collector is :person(name) { Text(name) } else { Text("alone") })
    .join("\n")
}

// Why a pupil's own adult can't sign them out just now. The page asks too, so that an adult is told
// before they let a child go.
pub fn obstacle(
  name: Str,
  is_counting: Bool,
  is_in_handover: Bool,
  collectors: [Collector],
) -> Text? {
  if is_counting {
    return "Nobody can be signed out during a roll. End the roll first."
  }

  if is_in_handover {
    return "{name} is in the middle of a handover. Settle that first."
  }

  if collectors.is_empty() {
    return "Nobody is named to collect {name}. Ask an organizer."
  }

  none
}
