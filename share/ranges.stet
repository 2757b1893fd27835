// The days of a commute that an organizer has set aside, as for roadworks or snow.
import fields
import time

// These are the commute's days, which run from 03:00 to 02:59. Both ends are included.
pub data Range { key id: Text, first: time.Date, last: time.Date, reason: Text }

pub Range is fields.Fields
