// Finds the best chain from a measure to the kilogram. This only knows which units have been
// measured against which, and nothing of crops or amounts.
import ../share/records { Unit }

// A step that the measurements allow. `lender_id` is none if they're the market's own.
pub data Hop { from: Unit, to: Unit, lender_id: Text? }

pub fn Hop.is_borrowed(self) -> Bool { @lender_id is not none }

// A local chain is best, then a short one, and then one that borrows little. A tie goes to the
// chain whose first hop is earliest in `hops`.
pub fn best(hops: [Hop], start: Unit) -> List<Hop>? {
  claim if result is some(chain) { is_chain(hops, start, chain) }
  claim terminates

  local_hops = hops.filter(hop => not hop.is_borrowed())
  if shortest_chains(local_hops).get(start) is some(local) { return local }
  copy try shortest_chains(hops).get(start)
}

// Works outward from the kilogram, a hop at a time, until no unit's chain can be bettered.
fn shortest_chains(hops: [Hop]) -> Map<Unit, List<Hop>> {
  claim every unit, chain in result { is_chain(hops, unit, chain) }
  claim result.get(:kilogram)?.size == 0
  claim every hop in hops { not is_shortcut(hop, result) }
  claim terminates

  var chains = Map<Unit, List<Hop>>()
  chains[:kilogram] = []
  while hops.any(hop => is_shortcut(hop, chains)) {
    decreases (unreached(hops, chains), total_rank(hops, chains))

    known = copy chains
    for done, hop in hops {
      invariant is_no_worse(chains, known)
      invariant every tried in hops[..done] {
        if is_shortcut(tried, known) { has_gained(tried.from, chains, known) }
      }

      rest = known.get(hop.to) else continue
      if chains.get(hop.from) is some(current) and not is_better(hop, rest, current) { continue }
      chains[hop.from] = [hop] + rest
    }

    proof a_pass_gains(hops, chains, known)
  }

  chains
}

fn is_shortcut(hop: Hop, chains: Map<Unit, List<Hop>>) -> Bool {
  rest = chains.get(hop.to) else return false
  current = chains.get(hop.from) else return true
  is_better(hop, rest, current)
}

// Whether `first` and then `rest` is shorter than `current`, or as short and borrows less.
fn is_better(first: Hop, rest: [Hop], current: [Hop]) -> Bool {
  if 1 + rest.size != current.size { return 1 + rest.size < current.size }
  borrowed_count([first]) + borrowed_count(rest) < borrowed_count(current)
}

fn borrowed_count(chain: [Hop]) -> Size { chain.count(hop => hop.is_borrowed()) }

// ## What's proved

// Whether `chain` leads from `start` to the kilogram, by those hops alone.
pub spec fn is_chain(hops: [Hop], start: Unit, chain: [Hop]) -> Bool {
  leads_to_kilogram(start, chain) and every hop in chain { hops.has(hop) }
}

pub spec fn leads_to_kilogram(start: Unit, chain: [Hop]) -> Bool {
  first = chain.first() else return start == :kilogram
  first.from == start and leads_to_kilogram(first.to, chain[1..])
}

pub spec fn is_local(chain: [Hop]) -> Bool {
  every hop in chain { hop.lender_id is none }
}

// Whether `chain` is shorter than `rival`, or as short and borrows no more.
pub spec fn is_as_good(chain: [Hop], rival: [Hop]) -> Bool {
  chain.size < rival.size or (chain.size == rival.size and loans_in(chain) <= loans_in(rival))
}

spec fn loans_in(chain: [Hop]) -> Int { chain.count(hop => hop.lender_id is not none) }

// If there's any chain at all, one is found, and no rival outranks it.
pub proof fn no_rival_is_better(hops: [Hop], start: Unit, rival: [Hop]) {
  require is_chain(hops, start, rival)
  claim best(hops, start) is not none
  claim if best(hops, start) is some(chosen) and is_local(rival) { is_local(chosen) }
  claim if best(hops, start) is some(chosen) and is_local(chosen) == is_local(rival) {
    is_as_good(chosen, rival)
  }

  local_hops = hops.filter(hop => not hop.is_borrowed())
  if is_local(rival) {
    is_shortest(local_hops, shortest_chains(local_hops), start, rival)
  }

  is_shortest(hops, shortest_chains(hops), start, rival)
}

// If no single hop is a shortcut, then nor is any chain of them.
proof fn is_shortest(hops: [Hop], chains: Map<Unit, List<Hop>>, start: Unit, rival: [Hop]) {
  require chains.get(:kilogram)?.size == 0
  require every hop in hops { not is_shortcut(hop, chains) }
  require is_chain(hops, start, rival)
  claim chains.get(start) is some(chain) and is_as_good(chain, rival)

  if rival.size > 0 { is_shortest(hops, chains, rival[0].to, rival[1..]) }
}

// ## Why the search ends
// Each pass gives some unit its first chain, or else lowers the rank of one that it had.

// A chain has no more loans than hops, so a shorter one always ranks lower.
spec fn rank(chain: [Hop]) -> Int {
  claim result >= 0

  chain.size * chain.size + loans_in(chain)
}

spec fn rank_of(unit: Unit, chains: Map<Unit, List<Hop>>) -> Int {
  if chains.get(unit) is some(chain) { rank(chain) } else { 0 }
}

spec fn unreached(hops: [Hop], chains: Map<Unit, List<Hop>>) -> Int {
  hops.count(hop => not chains.has(hop.from))
}

spec fn total_rank(hops: [Hop], chains: Map<Unit, List<Hop>>) -> Int {
  claim result >= 0

  hops.sum(hop => rank_of(hop.from, chains))
}

spec fn is_no_worse(now: Map<Unit, List<Hop>>, was: Map<Unit, List<Hop>>) -> Bool {
  every unit: Unit {
    if was.has(unit) { now.has(unit) and rank_of(unit, now) <= rank_of(unit, was) }
  }
}

spec fn has_gained(unit: Unit, now: Map<Unit, List<Hop>>, was: Map<Unit, List<Hop>>) -> Bool {
  now.has(unit) and (not was.has(unit) or rank_of(unit, now) < rank_of(unit, was))
}

proof fn a_pass_gains(hops: [Hop], now: Map<Unit, List<Hop>>, was: Map<Unit, List<Hop>>) {
  require is_no_worse(now, was)
  claim unreached(hops, now) <= unreached(hops, was)
  claim if unreached(hops, now) == unreached(hops, was) {
    gain = if any hop in hops { has_gained(hop.from, now, was) } { 1 } else { 0 }
    total_rank(hops, now) + gain <= total_rank(hops, was)
  }

  if hops.size > 0 { a_pass_gains(hops[..hops.size - 1], now, was) }
}
