// Follows the example in README.md, step by step.
import test_tabs { css, open_blank_tab, role }
import server/scenarios
import ../share/clock { date }
import ./account { sign_in_by_form }
import ./helpers/clocks { start_on }
import ./helpers/screen { catch_the, no_fallback, sign_of }
import ./main { install }

with scenarios, test_tabs

test "a newcomer gets from an empty server to an answer, on each day of the week" {
  set_time_limit(5m)
  day = each(1..=7)
  install(() => {
    start_on("2027-01-0{day}", ["00:10", "07:45", "23:50"][day % 3])
    tab = open_blank_tab()
    tab.set_time_zone("Europe/Dublin")
    tab.visit("/")
    sign_in_by_form(tab, "admin", "a-password")

    for label in ["Timetables", "New commute"] { tab.click(label) }
    tab.type("From", "Mill Lane")
    tab.type("To", "Town Hall")
    tab.type("Runs", "Monday to Sunday")
    tab.click("Add commute")

    tab.type(role(:field, "Line"), "42")
    tab.type(role(:field, "Leaves"), "07:30")
    tab.type("Due to arrive", "08:00")
    tab.click("Add departure")

    for label in ["Commutes", "Mill Lane → Town Hall"] { tab.click(label) }
    tab.type("I must arrive by", "08:20")
    for days_ago in 1..=5 {
      expect tab.texts(css(".headline")) == ["No bus to count on"]
      tab.click("Report a bus")
      tab.type("Which bus", "7:30 AM, line 42")
      earlier = date(tab.value("Day it was due to leave")).plus_days(-days_ago)
      tab.type("Day it was due to leave", "{earlier else panic("not a day")}")
      tab.type("Reached Town Hall at", "08:05")
      tab.click("Send report")
    }

    told = catch_the("7:30 AM 42", "8:20 AM", "5 of its 5") + no_fallback("7:30 AM")
    expect sign_of(tab) == told
    for label in ["Save as my usual", "Commutes"] { tab.click(label) }
    expect sign_of(tab) == told
  })
}
