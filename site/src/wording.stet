// Words that several screens use.
import ../../src/commutes { Commute }

pub fn commute_name(commute: Commute) -> Text { "{commute.origin} → {commute.destination}" }
