// What an answer says while today is set aside.
import test_tabs
import server/scenarios
import ./fallback { be_due_at, play_missing_week }
import ./records { or_else_catch }
import ./set_aside { remove_first_range, set_days_aside }
import ./slipping { catch_the }

with scenarios, test_tabs

fn today_is(reason: Str) -> Text {
  " / Today is set aside for “{reason}”. This answer is for ordinary days."
}

test "an answer says that today is set aside, above its fallback, and is otherwise the same" {
  (last, line) = each(("2027-01-15", today_is("Roadworks")), ("2027-01-08", Text("")))
  play_missing_week(winter => {
    set_days_aside(winter, "2027-01-04", last, "Roadworks")
    expect winter.answer()
      == catch_the("7:45 AM 42", "35 of its 35")
        + " / That's not counting 5 trips set aside."
        + line
        + or_else_catch("7:45 AM", "8:00 AM on line 42", "8:20 AM", "0 of its 35")

    be_due_at(winter, "07:50")
    expect winter.answer()
      == "No bus to count on / "
        + "None has shown that it gets there by 7:50 AM and is late at most 2 days in 20."
        + line
  })
}
