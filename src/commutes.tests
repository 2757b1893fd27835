import test_tabs { css }
import server/scenarios { TestClient, anonymous }
import ./account { joined, signed_in }
import ./main { play }

pub const to_town = Details {
  origin: "Mill Lane",
  destination: "Town Hall",
  days: :weekdays,
  zone: "UTC",
}

test "an organizer adds a commute, and riders see it" with scenarios, test_tabs {
  play(() => {
    _ = signed_in("admin").send(Server.commutes.add(to_town))
    expect joined("ann").open_tab("/").texts(css("main li")) == ["Mill Lane → Town Hall"]
    expect anonymous().send(Server.commutes.list()) fails e and e.kind is :signed_out
  })
}

test "a commute needs a real time zone" with scenarios {
  play(() => {
    adding = Server.commutes.add(Details { ..to_town, zone: each(none, some("Mars/Olympus")) })
    expect signed_in("admin").send(adding) fails e
      and e.message == "Choose a time zone from the list."
  })
}
