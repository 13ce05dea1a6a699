// The ways in which an organizer lets a pupil go home.

pub type CollectorName = Text where not it.is_blank() and it.char_count() <= 60
pub type Collector = alone | person(CollectorName)
pub type Collectors = List<Collector> where it.size <= 6

// The entries as an organizer would type them, with one on each line.
pub fn as_typed(collectors: [Collector]) -> Text {
  collectors
    .map(collector => if collector is :person(name) { Text(name) } else { Text("alone") })
    .join("\n")
}
