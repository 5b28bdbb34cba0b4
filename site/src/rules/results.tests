import ./helpers { id, ids, letter, panel_of }
import ./lineup { Move }

fn close_calls_in(panel: Panel) -> List<Text> {
  Results(panel).close_calls().map(call => letter(call.upper) + letter(call.lower))
}

test "a close call is listed only if an award is at stake" {
  expect close_calls_in(panel_of("abcd", "a>b>c>d")) == ["ac", "ad", "bc", "bd"]
  expect close_calls_in(panel_of("abcd", "a>bc>d a>bc>d")) == ["bc"]
}

test "a clear win isn't a close call" {
  expect close_calls_in(panel_of("abcd", "a>b>c>d a>b>c>d a>b>d>c")).is_empty()
}

test "close calls follow the board after the chair's moves" {
  var panel = panel_of("abcd", "a>b>c>d a>b>c>d a>b>d>c")
  panel.add_move(Move { proposal: id('d'), to: 1, reason: "Urgent" })
  expect close_calls_in(panel) == ["dc"]
  expect Results(panel).computed_rank(id('d')) == 4
}

test "a spread counts a skip apart from the weakest tier" {
  results = Results(panel_of("ab", "a/b a/b >>>>a/b /ab"))
  expect results.spread(id('a')) == Spread { tiers: [2, 0, 0, 0, 1], skips: 1 }
  expect results.unranked == ids("b")
}

test "a split needs over a quarter of the judges on each side" {
  expect Spread { tiers: [1, 1, 3, 0, 2], skips: 1 }.is_split()
  expect not Spread { tiers: [1, 1, 4, 0, 2], skips: 0 }.is_split()
  expect not Spread { tiers: [3, 0, 3, 0, 0], skips: 0 }.is_split()
  expect not Spread { tiers: [0, 0, 0, 0, 0], skips: 3 }.is_split()
}
