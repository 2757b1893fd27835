// Reads a screen back, and spells out what an answer should say without the page's own code.
import test_tabs { BrowserTab, css }

pub fn rows_of(tab: BrowserTab) -> List<Text> {
  tab.texts(css("tbody tr")).filter(row => not row.is_empty())
}

// The answer's lines, with " / " between them.
pub fn sign_of(tab: BrowserTab) -> Text { tab.texts(css(".sign p")).join(" / ") }

// ## How an answer begins
// Here and below, `deadline` is such as "8:20 AM", and `record` is such as "38 of its 40".

// `bus` is such as "7:30 AM 42".
pub fn catch_the(bus: Str, deadline: Str, record: Str) -> Text {
  "Catch the / {bus} / It got there by {deadline} on {record} trips."
}

// `standard` is such as "never late".
pub fn no_bus(deadline: Str, standard: Str) -> Text {
  "No bus to count on / None has shown that it gets there by {deadline} and is {standard}."
}

// ## The lines that may follow, in their order
// Here `bus` is such as "7:45 AM on line 42".

pub fn not_counting(trips: Str) -> Text { " / That's not counting {trips} set aside." }

pub fn warning_of(bus: Str, deadline: Str, record: Str, times_late: Int) -> Text {
  " / The {bus} is slipping. It got there by {deadline} on {record} trips, "
    + "but was late on {times_late} of its last 5."
}

pub fn none_safer(times_late: Int) -> Text {
  " / It's slipping. It was late on {times_late} of its last 5, but there's none safer."
}

pub fn today_is(reason: Str) -> Text {
  " / Today is set aside for “{reason}”. This answer is for ordinary days."
}

pub fn or_else_catch(missed: Str, bus: Str, deadline: Str, record: Str) -> Text {
  " / If you miss the {missed}, catch the {bus}. It got there by {deadline} on {record} trips."
}

pub fn no_fallback(missed: Str) -> Text {
  " / If you miss the {missed}, we can't recommend a later bus."
}
