// Here a market's, a crop's or a measure's id is just its name.
import time
import ../share/records { Cedis, Cost, Observation, Thousandths }
import ./arithmetic
import ./state { Permission }

// Approves measurements such as "ho maize tin 2.5 kg", each a day after the one before.
fn book(lines: [Str], borrowing: [(Str, Str)] = []) -> State {
  var db = State {}
  for index, line in lines {
    [market_id, crop_id, measure_id, amount, unit] = line.split(' ').list() else panic("bad line")
    observation = Observation {
      subject: Subject { market_id, crop_id, measure_id },
      amount: Thousandths.read(amount) else panic("bad amount"),
      unit: if unit == "kg" { :kilogram } else { :measure(unit) },
      day: time.Date { year: 2027, month: 1, day: index + 1 },
    }

    db.measurements.insert("{index}", Measurement {
      collector_id: "ama",
      observation,
      approver_id: "esi",
      approved_at: Moment.epoch(),
    })
  }

  for (borrower, lender) in borrowing {
    db.borrowings.put((borrower, lender), Permission {
      supervisor_id: "esi",
      since: Moment.epoch(),
    })
  }

  db
}

// The price of a kilogram of maize in Ho.
fn price_in_ho(db: State, cost: Cost, measure_id: Str) -> Cedis? {
  subject = Subject { market_id: "ho", crop_id: "maize", measure_id }
  chain = try chain_for(db, subject, time.Date { year: 2027, month: 3, day: 1 })
  arithmetic.per_kilogram(cost, arithmetic.kilograms(chain))
}

test "a count works in both directions" {
  expect price_in_ho(book(["ho maize sack 40 tin", "ho maize tin 2.5 kg"]), 600, "sack") == 6
  expect price_in_ho(book(["ho maize sack 40 tin", "ho maize sack 100 kg"]), 20, "tin") == 8
}

test "a market's own measurements are averaged, and never with a lender's" {
  lines: [Str] = [
    "ho maize tin 2 kg",
    "ho maize tin 2 kg",
    "ho maize tin 3.5 kg",
    "wa maize tin 9 kg",
  ]
  expect price_in_ho(book(lines, [("ho", "wa")]), 20, "tin") == 8
}

test "counts that were written opposite ways round are averaged together" {
  db = book(["ho maize sack 40 tin", "ho maize tin 0.02 sack", "ho maize tin 2 kg"])
  expect price_in_ho(db, 900, "sack") == 10
}

test "a price is rounded once, with halves going up" {
  expect price_in_ho(book(["ho maize tin 2 kg"]), 10.05, "tin") == 5.03
  expect price_in_ho(book(["ho maize tin 3 cup", "ho maize tin 1 kg"]), 1_000, "cup") == 3_000
}

test "neither a weight nor a count is applied to another crop" {
  expect price_in_ho(book(["ho gari tin 2 kg", "wa gari tin 2 kg"], [("ho", "wa")]), 20, "tin")
    is none
  expect price_in_ho(book(["ho gari sack 40 tin", "ho maize tin 2 kg"]), 600, "sack") is none
}

test "a local chain outranks a borrowed weight, until part of it is retired" {
  var db = book(
    ["wa maize sack 120 kg", "ho maize sack 40 tin", "ho maize tin 5 cup", "ho maize cup 0.5 kg"],
    [("ho", "wa")],
  )
  expect price_in_ho(db, 600, "sack") == 6
  objection = state.Objection { supervisor_id: "esi", at: Moment.epoch(), reason: "Wrong" }
  _ = db.measurements.update("2", saved => { saved.retired = objection })
  expect price_in_ho(db, 600, "sack") == 5
}

test "borrowing needs permission, goes one way, and isn't passed on" {
  lines: [Str] = ["wa maize tin 2 kg"]
  expect price_in_ho(book(lines, [("ho", "wa")]), 20, "tin") == 10
  expect price_in_ho(book(lines), 20, "tin") is none
  expect price_in_ho(book(lines, [("wa", "ho")]), 20, "tin") is none
  expect price_in_ho(book(lines, [("ho", "tamale"), ("tamale", "wa")]), 20, "tin") is none
}

test "of two lenders, the one with more measurements is used, and then the later one" {
  lenders: [(Str, Str)] = [("ho", "wa"), ("ho", "tamale")]
  (wa, tamale) = ("wa maize tin 2 kg", "tamale maize tin 4 kg")
  expect price_in_ho(book([wa, tamale], lenders), 20, "tin") == 5
  expect price_in_ho(book([tamale, wa], lenders), 20, "tin") == 10
  expect price_in_ho(book([wa, wa, tamale], lenders), 20, "tin") == 10
  expect price_in_ho(book([wa, tamale, tamale, wa], lenders), 20, "tin") == 10
}

test "a weight that's absurdly small gives no price" {
  db = book([
    "ho maize a 0.001 b",
    "ho maize b 0.001 c",
    "ho maize c 0.001 d",
    "ho maize d 0.001 kg",
  ])
  expect price_in_ho(db, 1_000_000, "a") is none
}
