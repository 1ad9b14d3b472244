import ../share/fingerprint
import ../share/records { Observation, Reading, Subject }
import ./team { day }

test "any difference in what was read changes the fingerprint" {
  subject = Subject { market_id: "ho", crop_id: "maize", measure_id: "tin" }
  sent = Observation { subject, amount: 2.5, unit: :kilogram, day: day("2027-01-08") }
  others = [
    Observation { ..sent, subject: Subject { ..subject, market_id: "wa" } },
    Observation { ..sent, subject: Subject { ..subject, crop_id: "rice" } },
    Observation { ..sent, subject: Subject { ..subject, measure_id: "cup" } },
    Observation { ..sent, amount: 2.501 },
    Observation { ..sent, unit: :measure("cup") },
    Observation { ..sent, day: day("2027-01-07") },
    Observation { ..sent, note: "Wet" },
  ]

  first = Reading { observation: sent, remark_count: 0 }
  readings = [first, Reading { ..first, remark_count: 1 }]
    + others.map(observation => Reading { ..first, observation })
  prints = readings.map(reading => fingerprint.of([("a", reading)])) + [
    fingerprint.of([]),
    fingerprint.of([("b", first)]),
    fingerprint.of([("a", first), ("b", first)]),
  ]

  expect Set.of(prints).size == 12
}
