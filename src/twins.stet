// Finds a bus that's listed twice, which takes comparing its line with the others'.
import unicode
import ./state { Departure, State }

// The other departures that are the same running bus. Riders would split its record between them.
pub fn twins_of(db: State, id: Str, departure: Departure) -> List<(Text, Departure)> {
  claim result.is_empty() != any other_id: Text {
    other_id != id and db.departures.row(other_id) is some(other) and are_twins(other, departure)
  }

  if departure.is_retired { return [] }
  timetable = db.departures.all_with_key(it => it.commute, departure.commute_id).to_list()
  timetable.filter(((other_id, other)) => {
    other_id != id
      and not other.is_retired
      and other.leaves == departure.leaves
      and line_key(other.line) == line_key(departure.line)
  })
}

// Whether it has a twin even if invisible characters count as a difference.
pub fn has_plain_twin(db: State, id: Str, departure: Departure) -> Bool {
  name = unicode.name_key(departure.line)
  twins_of(db, id, departure).any(((_, twin)) => unicode.name_key(twin.line) == name)
}

const invisibles: List<Text> = [
  "\u{200B}",
  "\u{200C}",
  "\u{200D}",
  "\u{2060}",
  "\u{FEFF}",
  "\u{AD}",
]

// The invisible characters go first, since one can shield an outer space, or split off an accent.
fn line_key(line: Str) -> Text {
  var visible = Text(line)
  for invisible in invisibles { visible = visible.replace(invisible, "") }
  unicode.name_key(visible)
}

spec fn are_twins(a: Departure, b: Departure) -> Bool {
  not (a.is_retired or b.is_retired)
    and a.commute_id == b.commute_id
    and a.leaves == b.leaves
    and line_key(a.line) == line_key(b.line)
}
