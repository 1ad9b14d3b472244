// Places whole numbers, such as pesewas or days, along one side of a chart.

pub data Axis { low: Int, high: Int, ticks: List<Int> }

// Covers the values with about four steps of a round size, such as 20, 50 or 100.
pub fn rounded(least: Int, most: Int) -> Axis {
  step = round_step((most - least).ceil_div(4))
  (first, last) = (least.floor_div(step), most.ceil_div(step))
  ticks = List.filled_by(last - first + 1, i => (first + i) * step)
  Axis { low: first * step, high: last * step, ticks }
}

// Runs just from the least value to the most, with a tick at each end and one in the middle.
pub fn exact(least: Int, most: Int) -> Axis {
  var ticks: List<Int> = [least]
  if most - least >= 2 { ticks.push((least + most) / 2) }
  if most > least { ticks.push(most) }
  Axis { low: least, high: most, ticks }
}

fn round_step(at_least: Int) -> Int {
  var power = 1
  while power * 10 < at_least { power *= 10 }
  [power, power * 2, power * 5].first_where(step => step >= at_least) else power * 10
}

// How far along a value is. An axis with only one value has it in the middle.
pub fn Axis.percent(self, value: Int) -> F64 {
  if @high == @low { 50.0 } else { 100.0 * F64(value - @low) / F64(@high - @low) }
}

expect rounded(430, 810).ticks == [400, 500, 600, 700, 800, 900]
expect rounded(500, 500).ticks == [500] and rounded(500, 500).percent(500) == 50.0
expect exact(10, 11).ticks == [10, 11] and exact(10, 50).percent(20) == 25.0
