import ./helpers { id, ids, letter, panel_of, with_moves }
import ./leader { leader_of }
import ./lineup { Move }

fn close_calls_in(panel: Panel) -> List<Text> {
  Results(panel).close_calls().map(call => letter(call.upper) + letter(call.lower))
}

test "a close call is listed only if an award is at stake" {
  expect close_calls_in(panel_of("abcd", "a>b>c>d")) == ["ac", "ad", "bc", "bd"]
  expect close_calls_in(panel_of("abcd", "a>bc>d a>bc>d")) == ["bc"]
}

test "a clear win isn't a close call" {
  expect close_calls_in(panel_of("abcd", "a>b>c>d a>b>c>d a>b>d>c")).is_empty()
}

test "close calls follow the board after the chair's moves" {
  var panel = panel_of("abcd", "a>b>c>d a>b>c>d a>b>d>c")
  panel.add_move(Move { proposal: id('d'), to: 1, reason: "Urgent" })
  expect close_calls_in(panel) == ["dc"]
  expect Results(panel).computed_rank(id('d')) == 4
}

test "a spread counts a skip apart from the weakest tier" {
  results = Results(panel_of("ab", "a/b a/b >>>>a/b /ab"))
  expect results.spread(id('a')) == Spread { tiers: [2, 0, 0, 0, 1], skips: 1 }
  expect results.unranked == ids("b")
}

test "a split needs over a quarter of the judges on each side" {
  expect Spread { tiers: [1, 1, 3, 0, 2], skips: 1 }.is_split()
  expect not Spread { tiers: [1, 1, 4, 0, 2], skips: 0 }.is_split()
  expect not Spread { tiers: [3, 0, 3, 0, 0], skips: 0 }.is_split()
  expect not Spread { tiers: [0, 0, 0, 0, 0], skips: 3 }.is_split()
}

test "a card in a dead heat has an award at stake against every other" {
  expect close_calls_in(panel_of("abcd", "a>bc>d")) == ["ab", "ac", "ad", "bc", "bd", "cd"]
}

test "a card that the chair puts inside a dead heat has an award at stake against its cards" {
  panel = with_moves(panel_of("abc", "ab>c", awards: each(1, 2)), [("Choir", 2)])
  expect close_calls_in(panel) == ["ac", "ab", "cb"]
}

test "a close call is listed however far apart its cards are" {
  results =
    Results(panel_of("abcdefghijklmnopqrstuvwxyz", "abcdefghijkl>mnopqrstuvwxyz", awards: 12))
  expect results.close_calls().size == 12 * 14
  expect results.scores_of(id('z')).map(((_, score)) => score.margin())
    == List.filled(12, -1) + List.filled(13, 0)
}

test "a panel whose every card was skipped has an empty board" {
  panel = panel_of("ab", "/ab")
  results = Results(panel)
  expect results.lineup.entries.is_empty() and results.unranked == ids("ab")
  expect results.close_calls().is_empty() and leader_of(panel, results) is none
}
