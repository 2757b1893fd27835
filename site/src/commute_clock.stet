// What a commute's clocks show. Reports are accepted by the server's time and its rules for the
// zone, so both come from there, and the device only counts the time between two readings.
import tab
import time
import zone
import ../../share/clock { Minute }
import ../../src/commutes { ZoneRules }
import ../../src/records

// How far the server's clock is ahead of the device's. It's none until the server has answered.
pub var server_lead: Duration? = none

// The layout draws this, so that the time is known before anyone needs it, and in a tunnel too.
pub view FollowServerClock() {
  task keep_reading {
    run while tab.visible

    loop {
      await read_server_clock() catch _ {}  // The page already says when it's offline.
      await sleep(if @server_lead is none { 2s } else { 30s })
    }
  }
}

// The server read its clock at some time between the question and the answer. So the lead only
// moves as far as that shows it to be wrong, and a slow answer can't spoil a good one.
fn read_server_clock() {
  asked = Clock.now()
  told = await Server.records.time_now()
  @server_lead = max(told - Clock.now(), min(@server_lead else 0s, told - asked))
}

// The date on a commute's calendar, and the minute on its clocks.
pub data LocalMinute { date: time.Date, minute: Minute }

pub fn local_now(rules: ZoneRules) -> LocalMinute {
  clocks = zone.parse_tzif(rules) else panic("the server sends valid rules")
  local = clocks.to_local(Clock.now() + (@server_lead else 0s))
  LocalMinute { date: local.date, minute: clock.minute_of(local.time) }
}

// Keeps `local_now` up to date for a view that shows it.
pub helper running_clock(rules: ZoneRules) {
  var last_read = local_now(rules)
  pub live local = @last_read

  pub fn catch_up() { @last_read = local_now(rules) }

  task tick {
    restart on rules, @server_lead, tab.visible

    loop {
      catch_up()
      await sleep(10s)
    }
  }
}
