part of budget

// This proves that the awards fit the budget: those above a place, with what's left for it, never
// come to more than the total.

spec fn awarded_above(cards: [Seat], seats: [Seat], budget: Budget, place: Int) -> Int {
  cards.sum(seat => if seat.place < place { Int(share_of(seats, budget, seat).award()) } else { 0 })
}

// This is the step of the induction: a place awards no more than is taken from what's left.
proof fn a_place_takes_what_it_wants(cards: [Seat], seats: [Seat], budget: Budget, place: Int) {
  spec taken = if left_for(seats, budget, place) is some(left)
      and wanted_at(seats, budget, place, left) <= left {
    wanted_at(cards, budget, place, left)
  } else {
    0
  }

  claim awarded_above(cards, seats, budget, place + 1)
    <= awarded_above(cards, seats, budget, place) + taken

  if cards.size > 0 {
    a_place_takes_what_it_wants(cards[..cards.size - 1], seats, budget, place)
  }
}

proof fn awards_above_fit(seats: [Seat], budget: Budget, place: Int) {
  require place >= 1 and every seat in seats { seat.place >= 1 }
  claim awarded_above(seats, seats, budget, place) + (left_for(seats, budget, place) else 0)
    <= budget.total

  if place > 1 {
    awards_above_fit(seats, budget, place - 1)
    a_place_takes_what_it_wants(seats, seats, budget, place - 1)
  }
}

proof fn awards_fit(seats: [Seat], budget: Budget) {
  require every seat in seats { 1 <= seat.place <= seats.size }
  claim seats.sum(seat => Int(share_of(seats, budget, seat).award())) <= budget.total

  awards_above_fit(seats, budget, seats.size + 1)
}

// The order of the seats makes no difference, since a place's amounts are only added up.
proof fn same_left(one: [Seat], other: [Seat], budget: Budget, place: Int) {
  require is_permutation(one, other)
  claim left_for(one, budget, place) == left_for(other, budget, place)
  claim if left_for(one, budget, place) is some(left) {
    wanted_at(one, budget, place, left) == wanted_at(other, budget, place, left)
  }

  if place > 1 { same_left(one, other, budget, place - 1) }
}

pub proof fn order_changes_no_share(one: [Seat], other: [Seat], budget: Budget, seat: Seat) {
  require is_permutation(one, other)
  claim share_of(one, budget, seat) == share_of(other, budget, seat)

  same_left(one, other, budget, seat.place)
}
