part of chains

// This proves the search for the strongest chains, which allows detours by one proposal at a time.

spec fn best_of(direct: Int, first_leg: Int, second_leg: Int) -> Int {
  if first_leg <= 0 { direct } else { max(direct, min(first_leg, second_leg)) }
}

spec fn has_detours(before: [List<Int>], after: [List<Int>], via: Int) -> Bool {
  is_square(before)
    and is_square(after)
    and after.size == before.size
    and 0 <= via < before.size
    and every from in 0..before.size {
      every to in 0..before.size {
        after[from][to] == best_of(before[from][to], before[from][via], before[via][to])
      }
    }
}

pub proof fn a_chain_leads(margins: [List<Int>], chain: Chain, from: Int, to: Int, least: Int) {
  require runs_between(chain.stops, from, to) and is_chain(margins, chain.stops, least)
  claim leads_to(margins, from, to, least)
}

proof fn each_win_is_a_chain(margins: [List<Int>]) {
  require is_square(margins)
  claim are_real(margins, margins)

  prove every from in 0..margins.size {
    every to in 0..margins.size { leads_to(margins, from, to, margins[from][to]) }
  } by {
    a_chain_leads(margins, Chain { stops: [from, to] }, from, to, margins[from][to])
  }
}

proof fn chains_join(margins: [List<Int>], from: Int, via: Int, to: Int, first: Int, second: Int) {
  require leads_to(margins, from, via, first) and leads_to(margins, via, to, second)
  claim leads_to(margins, from, to, min(first, second))

  prove every one: Chain {
    every other: Chain {
      if runs_between(one.stops, from, via)
          and is_chain(margins, one.stops, first)
          and runs_between(other.stops, via, to)
          and is_chain(margins, other.stops, second) {
        leads_to(margins, from, to, min(first, second))
      }
    }
  } by {
    a_chain_leads(
      margins,
      Chain { stops: one.stops + other.stops[1..] },
      from,
      to,
      min(first, second),
    )
  }
}

proof fn detours_are_real(margins: [List<Int>], before: [List<Int>], after: [List<Int>], via: Int) {
  require are_real(before, margins) and has_detours(before, after, via)
  claim are_real(after, margins)

  prove every from in 0..after.size {
    every to in 0..after.size { leads_to(margins, from, to, after[from][to]) }
  } by {
    chains_join(margins, from, via, to, before[from][via], before[via][to])
  }
}
