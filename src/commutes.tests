import test_tabs { css, open_blank_tab }
import server/scenarios { anonymous }
import ./account { joined, sign_in_by_form, signed_in }
import ./helpers/town { to_town }
import ./main { play }
import ./people { invited }
import ./records

test "an organizer adds a commute, corrects it and deletes it" with scenarios, test_tabs {
  play(() => {
    tab = open_blank_tab()
    tab.set_time_zone("Europe/Dublin")
    tab.visit("/timetable")
    sign_in_by_form(tab, "admin", "a-password")
    tab.click("New commute")
    tab.type("From", "Mill Lane")
    tab.type("To", "Town")
    tab.click("Add commute")
    expect tab.texts(css("header hgroup > *"))
      == ["Mill Lane → Town", "Monday to Friday · Europe/Dublin"]

    tab.click("Edit commute")
    tab.type("To", "Town Hall")
    tab.type("Runs", "Sundays")
    tab.type("Time zone", "new york")
    tab.click("America/New York")
    tab.click("Save")
    expect tab.texts(css("header hgroup > *"))
      == ["Mill Lane → Town Hall", "Sundays · America/New_York"]

    tab.click("Delete commute")
    tab.click("Delete")
    expect tab.address() == "/timetable" and tab.count(css("main li")) == 0
  })
}

test "one organizer's edit isn't undone from another's old screen" with scenarios {
  play(() => {
    (admin, (olga, _)) = (signed_in("admin"), invited("olga", :organizer))
    id = admin.send(Server.commutes.add(to_town))
    seen = admin.send(Server.commutes.one(id))
    _ = olga.send(Server.commutes.update(id, Edit.of(to_town, Details { ..to_town, days: :daily })))

    stale = Edit.of(to_town, Details { ..to_town, days: :sundays })
    expect admin.send(Server.commutes.update(id, stale)) fails e and e.code == "changed_elsewhere"
    expect admin.send(Server.commutes.delete(Seen.of(seen))) fails e
      and e.code == "changed_elsewhere"
    expect admin.send(Server.commutes.one(id)).days is :daily
  })
}

test "riders see a new commute, and visitors don't" with scenarios, test_tabs {
  play(() => {
    _ = signed_in("admin").send(Server.commutes.add(to_town))
    expect joined("ann").open_tab("/").is_visible("Mill Lane → Town Hall")
    expect anonymous().send(Server.records.summaries()) fails e and e.kind is :signed_out
  })
}

test "a commute needs a real time zone" with scenarios {
  play(() => {
    adding = Server.commutes.add(Details { ..to_town, zone: each(none, some("Mars/Olympus")) })
    expect signed_in("admin").send(adding) fails e
      and e.message == "Choose a time zone from the list."
  })
}
