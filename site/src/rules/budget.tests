// Each card is given as its place number and its amount.
fn shares(total: Amount, cards: [(Int, Amount)], cutoff: Place? = none) -> List<Share> {
  seats = List.filled_by(cards.size, at => Seat { id: ProposalId(at), place: cards[at].0 })
  amounts = Map.of(seats, seat => (seat.id, cards[Int(seat.id)].1))
  share_out(seats, Budget { total, cutoff, amounts })
}

test "a card that doesn't fit is passed over, and lower ones still get their turn" {
  expect shares(10, [(1, 6), (2, 5), (3, 4), (4, 1)])
    == [:awarded(6), :passed_over(4), :awarded(4), :passed_over(0)]
  expect shares(10, []).is_empty()
}

test "cards that share a place win only if all that fit by themselves fit together" {
  expect shares(11, [(1, 6), (1, 5)]) == [:awarded(6), :awarded(5)]
  expect shares(5, [(1, 6), (1, 5)]) == [:passed_over(5), :awarded(5)]
  expect shares(10, [(1, 6), (1, 11), (1, 5)]) == [:tied, :passed_over(10), :tied]
}

test "nothing below a dead heat wins or is passed over, even between its cards" {
  expect shares(11, [(1, 1), (2, 6), (3, 1), (2, 5), (5, 99)])
    == [:awarded(1), :tied, :unreached, :tied, :unreached]
}

test "the cut-off goes by place number, so it doesn't part level cards" {
  expect shares(10, [(1, 1), (2, 1), (2, 1), (4, 1), (5, 99)], cutoff: 2)
    == [:awarded(1), :awarded(1), :awarded(1), :unreached, :unreached]
  expect shares(10, [(1, 1), (2, 6), (2, 6)], cutoff: 1) == [:awarded(1), :unreached, :unreached]
}

test "the largest amounts add up" {
  expect shares(max_amount, List.filled(500, (1, Amount(max_amount)))).all(it => it == :tied)
  expect shares(max_amount, [(1, max_amount - 1), (1, 1)])
    == [:awarded(max_amount - 1), :awarded(1)]
}
