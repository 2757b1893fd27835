import ./clock { date }

test "reports of one day are one trip with the worst outcome, in whatever order they come" {
  (monday, tuesday) = (date("2027-02-22"), date("2027-02-23"))
  var sightings = [
    Sighting { day: monday, outcome: :arrived(30) },
    Sighting { day: tuesday, outcome: :never_came },
    Sighting { day: monday, outcome: :arrived(41) },
    Sighting { day: tuesday, outcome: :arrived(360) },
    Sighting { day: monday, outcome: :arrived(35) },
  ]

  sightings.swap(0, each(0..5))
  expect pool(sightings).sorted_by(trip => trip.day) == [
    Trip { day: monday, outcome: :arrived(41), report_count: 3 },
    Trip { day: tuesday, outcome: :never_came, report_count: 2 },
  ]
}

test "every report is counted in some trip" (sightings: List<Sighting>) {
  expect pool(sightings).sum(trip => trip.report_count) == sightings.size
}
