// Lists the ranges that are saved for a commute.
import time
import ../share/ranges { Range }
import ./state { SavedRange, State }

pub fn shown(id: Str, saved: SavedRange) -> Range {
  Range { id, first: saved.first, last: saved.last, reason: saved.reason }
}

// A commute's ranges, earliest first.
pub fn ranges_of(db: State, commute_id: Str) -> List<Range> {
  claim are_ranges_of(db, commute_id, result)

  rows = db.ranges.all().under(commute_id).to_list()
  rows.map((((_, id), saved)) => shown(id, saved)).sorted_by(range => range.first)
}

// These are all of the commute's ranges, as they were saved, and no others.
pub spec fn are_ranges_of(db: State, commute_id: Text, listed: [Range]) -> Bool {
  (every range in listed {
    db.ranges.row((commute_id, range.id)) is some(saved) and shown(range.id, saved) == range
  })
    and every id: Text {
      if db.ranges.row((commute_id, id)) is some(saved) { listed.has(shown(id, saved)) }
    }
}

// Those that have any of the days from `first` to `last`.
pub fn ranges_meeting(
  db: State,
  commute_id: Str,
  first: time.Date,
  last: time.Date,
) -> List<Range> {
  claim every id: Text {
    every day: time.Date {
      if db.ranges.row((commute_id, id)) is some(saved)
          and saved.first <= day <= saved.last
          and first <= day <= last {
        result.has(shown(id, saved))
      }
    }
  }

  ranges_of(db, commute_id).filter(range => range.first <= last and first <= range.last)
}
