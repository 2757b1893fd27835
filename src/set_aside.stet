// Organizers set aside ranges of a commute's days, and remove them. A range is never edited.
import calls { Seen }
import time
import zone
import server/backend { Staff, Tx }
import ../share/ranges { Range }
import ./commutes
import ./saved_ranges { ranges_meeting }
import ./state { State }

pub type Reason = state.Reason

pub data NewRange { first: time.Date, last: time.Date, reason: Reason }

export mutation add(
  _: Staff,
  edit db: State,
  edit tx: Tx,
  commute_id: Text,
  range: NewRange,
) -> Text {
  claim db.is_same_but_for_ranges(old db)

  _ = commutes.find(db, commute_id)
  NewRange { first, last, reason } = range
  if last < first {
    fail calls.invalid("The last day can't be before the first.", field: "last")
  }

  if ranges_meeting(db, commute_id, first, last).first() is some(other) {
    fail calls.invalid("That shares a day with “{other.reason}”, {days_text(other)}.")
  }

  id = tx.new_id()
  db.ranges.insert((commute_id, id), state.SavedRange { first, last, reason })
  id
}

export mutation remove(_: Staff, edit db: State, commute_id: Text, seen: Seen<Range>) {
  claim db.is_same_but_for_ranges(old db)

  id = seen.value.id
  saved = db.ranges.get((commute_id, id)) else fail calls.not_found("Those days aren't set aside.")
  seen.check_unchanged(saved_ranges.shown(id, saved))
  db.ranges.remove((commute_id, id))
}

fn days_text(range: Range) -> Text {
  if range.first == range.last { return "on {date_text(range.first)}" }
  "from {date_text(range.first)} to {date_text(range.last)}"
}

fn date_text(day: time.Date) -> Text { zone.format("%-d %B %Y", day.start_of_day()) }
