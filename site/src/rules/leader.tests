import random
import ./helpers { id, needing, panel_of, random_panel, with_moves }

fn leader(panel: Panel) -> Leader? { leader_of(panel, Results(panel)) }

test "a leader has beaten every rival, wherever the chair puts it" {
  expect leader(with_moves(panel_of("abc", "a>b>c"), [("Apiary", 3)]))
    == Leader { id: id('a'), is_outright: true }
  expect leader(panel_of("abc", "a>b/c b>c/a")) is none
  expect leader(panel_of("ab", "a/b")) is none
}

test "a leader beats all that are ranked, and wins outright unless one with too few holds out" (
  seed: u64,
) {
  var dice = random.new(seed)
  panel = needing(random_panel(edit dice), each(1, 2, 3))
  results = Results(panel)
  first = leader(panel) else return
  unbeaten = panel.proposals.keys().filter(card => {
    card != first.id and margin(results.ballots, first.id, card) <= 0
  })

  expect unbeaten.all(card => results.unranked.has(card))
  expect first.is_outright
    == unbeaten.all(card => shortfall_of(results.ballots, card, panel.readers_needed) is none)
}
