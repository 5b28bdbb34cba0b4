// Shares out a budget, going down the board a place at a time.
import ./ballot { ProposalId }
import ./lineup { Place }
import ./money { Amount, max_amount }
import ./outcomes { Outcome }

part proofs/budget

// `amounts` has what each proposal would be given: its offer, or else what it asked.
pub data Budget { total: Amount, cutoff: Place?, amounts: Map<ProposalId, Amount> }

// A card, and the place number that it shows.
pub data Seat { id: ProposalId, place: Int }

pub type Balance = Int where 0 <= it <= max_amount

// A card is `unreached` if it's below the cut-off or a dead heat, or isn't on the board.
pub type Share = awarded(Amount) | tied | passed_over(left: Balance) | unreached

pub fn Share.outcome(self) -> Outcome {
  // Other claims rest on this. A card wins just if it's given money.
  claim (result == :wins) == (@award() > 0) and (result == :tied) == (self == :tied)

  match self {
    :awarded(_) => :wins
    :tied => :tied
    :passed_over(_) | :unreached => :loses
  }
}

pub fn Share.award(self) -> Balance {
  if self is :awarded(amount) { amount } else { 0 }
}

pub fn Budget.reaches(self, place: Int) -> Bool {
  claim result == (@cutoff is none or @cutoff is some(lowest) and place <= lowest)

  place <= (@cutoff else return true)
}

pub fn Budget.with_amount(self, id: ProposalId, amount: Amount) -> Budget {
  claim result.total == @total and result.cutoff == @cutoff
  claim every card: ProposalId {
    result.amounts.get(card) == if card == id { some(amount) } else { @amounts.get(card) }
  }

  var changed = copy self
  changed.amounts[id] = amount
  changed
}

// A card that asks for more than is left is passed over, and so takes none of it.
spec fn wanted_by(budget: Budget, id: ProposalId, left: Int) -> Int {
  if budget.amounts.get(id) is some(amount) and amount <= left { Int(amount) } else { 0 }
}

spec fn wanted_at(seats: [Seat], budget: Budget, place: Int, left: Int) -> Int {
  claim result >= 0

  seats.sum(seat => if seat.place == place { wanted_by(budget, seat.id, left) } else { 0 })
}

// This is what's left when a place's turn comes, or none if a dead heat above it is unsettled.
spec fn left_for(seats: [Seat], budget: Budget, place: Int) -> Balance? {
  if place <= 1 { return Balance(budget.total) }
  left = try left_for(seats, budget, place - 1)
  wanted = wanted_at(seats, budget, place - 1, left)
  if wanted <= left { Balance(left - wanted) } else { none }
}

pub spec fn share_of(seats: [Seat], budget: Budget, seat: Seat) -> Share {
  amount = budget.amounts.get(seat.id) else return :unreached
  left = left_for(seats, budget, seat.place) else return :unreached
  if not budget.reaches(seat.place) { return :unreached }
  if amount > left { return :passed_over(left) }
  if wanted_at(seats, budget, seat.place, left) <= left { :awarded(amount) } else { :tied }
}

// Returns each card's share, in the order of the seats.
pub fn share_out(seats: [Seat], budget: Budget) -> List<Share> {
  proved require every seat in seats { 1 <= seat.place <= seats.size }
  claim result == seats.map(seat => share_of(seats, budget, seat))

  // The fund is never overspent, and no winner is given more or less than its amount.
  claim result.sum(share => Int(share.award())) <= budget.total
  claim every at, share in result {
    if share is :awarded(amount) { budget.amounts.get(seats[at].id) == amount }
  }

  claim never panics
  claim terminates

  balances = balances_of(seats, budget)
  shares = seats.map(seat => budget.share(seat, balances))
  prove every at, seat in seats { shares[at] == share_of(seats, budget, seat) } by {
    prove balances.get(seat.place - 1) == left_for(seats, budget, seat.place)
    prove balances.get(seat.place) == left_for(seats, budget, seat.place + 1)
  }

  proof awards_fit(seats, budget)
  shares
}

fn Budget.share(self, seat: Seat, balances: [Balance]) -> Share {
  amount = @amounts.get(seat.id) else return :unreached
  left = balances.get(seat.place - 1) else return :unreached
  if not @reaches(seat.place) { return :unreached }
  if amount > left { return :passed_over(left) }
  if seat.place < balances.size { :awarded(amount) } else { :tied }
}

// Lists what's left before the first place, and then after each one until there's a dead heat.
fn balances_of(seats: [Seat], budget: Budget) -> List<Balance> {
  claim every at in 0..=seats.size { result.get(at) == left_for(seats, budget, at + 1) }

  var left = Balance(budget.total), balances: List<Balance> = [left]
  for place in 1..=seats.size {
    invariant balances.size == place and left_for(seats, budget, place) == left

    left = left_after(seats, budget, place, left) else break
    balances.push(left)
  }

  balances
}

// Returns none if the place's cards that fit by themselves don't all fit together.
fn left_after(seats: [Seat], budget: Budget, place: Int, before: Balance) -> Balance? {
  spec wanted = wanted_at(seats, budget, place, before)
  claim if result is some(left) { left == before - wanted } else { wanted > before }

  var left = before
  for at, seat in seats {
    invariant left == before - wanted_at(seats[..at], budget, place, before)

    if seat.place == place and budget.amounts.get(seat.id) is some(amount) and amount <= before {
      left = try Balance.of(left - amount)
    }
  }

  left
}
