// What kind of chain is behind a price. With `check_weight` there is one, but it gives a weight so
// small that the price would be over a billion cedis a kilogram.

pub table Mark | label: Str {
  local        | "Local"
  borrowed     | "Borrowed"
  check_weight | "Check weight"
  missing      | "Missing"
}

pub fn Mark.of_figure(is_borrowed: Bool) -> Mark {
  if is_borrowed { :borrowed } else { :local }
}
