// How far back the price book looks. `days` includes today.

pub table Period | label: Str | days: Int? {
  month          | "30 days"  | 30
  quarter        | "90 days"  | 90
  year           | "1 year"   | 365
  ever           | "All time" | none
}
