// The units here are numbered, and 0 is the kilogram.
type UnitNumber = Int where 0 <= it <= 4

fn unit(number: Int) -> Unit {
  if number == 0 { :kilogram } else { :measure("{number}") }
}

fn own(from: Int, to: Int) -> Hop { Hop { from: unit(from), to: unit(to), lender_id: none } }
fn lent(from: Int, to: Int) -> Hop { Hop { ..own(from, to), lender_id: "lender" } }

test "a long local chain outranks a single borrowed weight" {
  local = [own(3, 2), own(2, 1), own(1, 0)]
  expect best([lent(3, 0)] + local, unit(3)) == local
}

test "of two local chains, or two that borrow, the shorter is used" {
  expect best([own(2, 1), own(1, 0), own(2, 0)], unit(2)) == [own(2, 0)]
  expect best([own(2, 1), lent(1, 0), lent(2, 0)], unit(2)) == [lent(2, 0)]
}

test "of two as short, the one that borrows less is used" {
  expect best([lent(3, 1), lent(1, 0), own(3, 2), lent(2, 0)], unit(3)) == [own(3, 2), lent(2, 0)]
}

test "measures that only lead to each other have no chain" {
  expect best([], unit(1)) is none
  expect best([own(1, 2), own(2, 1), own(3, 0)], unit(1)) is none
}

// Lists every chain that visits no unit twice, in the order of `hops`.
fn all_chains(hops: [Hop], start: Unit, visited: [Unit]) -> List<List<Hop>> {
  if start is :kilogram { return [[]] }
  var found = List<List<Hop>>()
  for hop in hops {
    if hop.from != start or visited.has(hop.to) { continue }
    for rest in all_chains(hops, hop.to, visited + [hop.to]) { found.push([hop] + rest) }
  }

  found
}

test "the search agrees with ranking every chain" (drawn: List<(UnitNumber, UnitNumber, Bool)>) {
  var hops = List<Hop>()
  for (from, to, is_lent) in drawn {
    hop = if is_lent { lent(from, to) } else { own(from, to) }
    if not hops.has(hop) { hops.push(hop) }
  }

  for number in 1..=4 {
    ranked = all_chains(hops, unit(number), [unit(number)]).sorted_by(chain => {
      borrowed = chain.count(hop => hop.lender_id is not none)
      (borrowed > 0, chain.size, borrowed)
    })

    expect best(hops, unit(number)) == ranked.first()
  }
}
