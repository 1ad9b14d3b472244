// What collectors write down. A form shows the message that follows each `where`.
import time

pub type Cedis = Decimal(2)
pub type Cost = Cedis where 0.01 <= it <= 1_000_000, "Enter a price from 0.01 to 1,000,000 cedis."
pub type Day = time.Date where it.year >= 2000, "Choose a day in the year 2000 or later."
pub type Note = Text where it.char_count() <= 300, "Keep the note to 300 characters."

pub type Reason = Text
  where not it.is_blank() and it.char_count() <= 300, "Give a reason, in up to 300 characters."

// What a price or a measurement is about, such as a tin of maize in Tamale.
pub data Subject { market_id: Text, crop_id: Text, measure_id: Text }

// What one of the subject cost on a day.
pub data Quote { subject: Subject, cost: Cost, day: Day, note: Note = "" }

pub type Unit = kilogram | measure(Text)
pub type Thousandths = Decimal(3)
pub type Amount = Thousandths where 0.001 <= it <= 10_000, "Enter an amount from 0.001 to 10,000."

// What one of the subject came to, such as 2.5 kilograms or 40 tins.
pub data Observation { subject: Subject, amount: Amount, unit: Unit, day: Day, note: Note = "" }
  where unit != :measure(subject.measure_id), "Choose two different measures."

// What a supervisor has read of a measurement. Remarks are only ever added, so a count will do.
pub data Reading { observation: Observation, remark_count: Int }

// How many days before or after a price a seasonal measurement is good for it.
pub type GoodDays = Int where 0 <= it <= 180, "Enter a whole number of days from 0 to 180."
