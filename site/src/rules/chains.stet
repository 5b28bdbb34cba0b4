// Chains of wins, in which each proposal beats the next. Here a proposal is its position in a table
// of margins.

part proofs/chains

pub spec data Chain { stops: List<Int> }

pub spec fn is_square(rows: [List<Int>]) -> Bool {
  every row in rows { row.size == rows.size }
}

// Each stop leads the next by at least `least` votes.
pub spec fn is_chain(margins: [List<Int>], stops: [Int], least: Int) -> Bool {
  is_square(margins)
    and (every stop in stops { 0 <= stop < margins.size })
    and every at in 1..stops.size { margins[stops[at - 1]][stops[at]] >= least }
}

pub spec fn runs_between(stops: [Int], from: Int, to: Int) -> Bool {
  stops.size >= 2 and stops[0] == from and stops[stops.size - 1] == to
}

pub spec fn leads_to(margins: [List<Int>], from: Int, to: Int, least: Int) -> Bool {
  opaque

  any chain: Chain {
    runs_between(chain.stops, from, to) and is_chain(margins, chain.stops, least)
  }
}

// Each strength is that of a real chain, and neither a single win nor a detour is stronger.
pub spec fn are_strongest(chains: [List<Int>], margins: [List<Int>]) -> Bool {
  are_real(chains, margins) and every via in 0..chains.size { is_no_shortcut(chains, via) }
}

spec fn are_real(chains: [List<Int>], margins: [List<Int>]) -> Bool {
  is_square(chains)
    and is_square(margins)
    and chains.size == margins.size
    and every from in 0..chains.size {
      every to in 0..chains.size {
        chains[from][to] >= margins[from][to] and leads_to(margins, from, to, chains[from][to])
      }
    }
}

spec fn is_no_shortcut(chains: [List<Int>], via: Int) -> Bool {
  is_square(chains) and 0 <= via < chains.size and every from in 0..chains.size {
    every to in 0..chains.size {
      min(chains[from][via], chains[via][to]) <= max(chains[from][to], 0)
    }
  }
}

// Finds the strongest chain of wins from each proposal to each other. A chain is as strong as its
// narrowest win, and where there's no chain the strength is zero or less.
pub fn strongest_chains(margins: [List<Int>]) -> List<List<Int>> {
  proved require is_square(margins)
  claim are_strongest(result, margins)

  var chains: List<List<Int>> = copy margins
  proof each_win_is_a_chain(margins)
  for via in 0..margins.size {
    // No strength is made up: each is that of some chain in the margins.
    invariant are_real(chains, margins)
    invariant every done in 0..via { is_no_shortcut(chains, done) }

    spec before = chains
    add_detours(edit chains, via)
    proof detours_are_real(margins, before, chains, via)
  }

  chains
}

fn add_detours(edit chains: List<List<Int>>, via: Int) {
  proved require is_square(chains) and 0 <= via < chains.size
  claim has_detours(old chains, chains, via)

  onward = copy chains[via]
  for edit row in chains { extend_row(edit row, onward, via) }
}

fn extend_row(edit row: List<Int>, onward: [Int], via: Int) {
  proved require row.size == onward.size and 0 <= via < row.size
  claim row.size == onward.size
  claim every to, strength in row {
    strength == best_of((old row)[to], (old row)[via], onward[to])
  }

  first_leg = copy row[via]
  if first_leg <= 0 { return }
  for to, second_leg in onward { row[to] = max(row[to], min(first_leg, second_leg)) }
}
