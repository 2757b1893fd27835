import calls { Seen }
import test_tabs { css }
import server/scenarios { becomes_true }
import ./account { joined }
import ./helpers/screen { catch_the, or_else_catch, sign_of }
import ./helpers/town {
  half_past_eight, report_of, reported_town, reporting, reports_by, timetable,
}
import ./main { play }

with scenarios, test_tabs

test "with no goal, a commute opens at the first quarter hour after its middle bus is due" {
  (middle, deadline) = each(("07:40", "08:15"), ("07:45", "08:30"), ("23:20", "00:00"))
  play(() => {
    town = timetable(["06:00", "07:00", middle, "23:40", "23:55"])
    tab = joined("ann").open_tab("/commutes/{town.id}")
    expect tab.value("I must arrive by") == deadline and tab.is_visible("2 days in 20")
  })
}

test "a saved goal puts its bus on that rider's first screen, until they forget it" {
  play(() => {
    (_, ann, bo) = reported_town()
    tab = ann.open_tab("/")
    expect tab.texts(css(".commute small")) == ["Monday to Friday · 5 buses · 20 trips reported"]
    tab.click("Mill Lane → Town Hall")
    tab.type("I must arrive by", "08:30")
    tab.type("Late days in 20", "4")
    tab.click("Save as my usual")
    tab.click("Commutes")
    expect sign_of(tab)
      == catch_the("7:45 AM 42", "8:30 AM", "4 of its 5")
        + or_else_catch("7:45 AM", "8:00 AM on line 42", "8:30 AM", "3 of its 6")
    expect tab.is_visible("By 8:30 AM, and late at most 4 days in 20")
    expect tab.count(css(".commute")) == 0 and bo.send(Server.goals.mine()).is_empty()

    tab.click("See every bus")
    expect tab.value("I must arrive by") == "08:30" and tab.is_visible("4 days in 20")
    tab.click("Forget my usual")
    expect ann.send(Server.goals.mine()).is_empty() and tab.value("I must arrive by") == "08:30"
  })
}

test "a report that's being written stays about its bus when the bus to catch changes" {
  play(() => {
    (town, ann, bo) = reported_town()
    ann.send(Server.goals.save(town.id, half_past_eight))
    tab = ann.open_tab("/")
    tab.click("Report a bus")
    tab.type("Reached Town Hall at", "08:44")
    bo.send(reporting(town.bus_ids[1], "2027-03-01", "08:45"))
    expect becomes_true(15s, () => sign_of(tab).contains("7:30 AM"))
    tab.click("Send report")
    expect reports_by(ann)[0] == report_of(town.bus_ids[1], "2027-03-01", "08:44")
  })
}

test "a deleted commute takes its goals with it" {
  play(() => {
    (town, ann) = (timetable([]), joined("ann"))
    ann.send(Server.goals.save(town.id, half_past_eight))
    expect sign_of(ann.open_tab("/")).starts_with("No bus to count on")
    town.organizer.send(
      Server.commutes.delete(Seen.of(town.organizer.send(Server.commutes.one(town.id))))
    )
    expect ann.send(Server.goals.for_commute(town.id)) is none
    expect ann.send(Server.goals.save(town.id, half_past_eight)) fails e and e.kind is :not_found
    expect ann.open_tab("/").is_visible("There are no commutes yet.")
  })
}
