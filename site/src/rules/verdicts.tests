import ./helpers { id, letter, panel_of }
import ./lineup { Move }

fn summary(panel: Panel) -> List<Text> {
  verdicts_of(panel).map(it => ([letter(it.id), "{it.outcome.name}"] + it.depends_on()).join(" "))
}

test "a unanimous panel depends on nobody" {
  expect summary(panel_of("abc", "a>b>c a>b>c")) == ["a wins", "b wins", "c loses"]
}

test "a win by one vote depends on each judge in the majority" {
  expect summary(panel_of("abc", "a>b>c a>c>b a>b>c"))
    == ["a wins", "b wins Ana Cy", "c loses Ana Cy"]
}

test "a winner that only one judge ranked depends on that judge" {
  expect summary(panel_of("abc", "b>c/a a>b>c b>c/a")) == ["a wins Ben", "b wins", "c loses Ben"]
}

test "every winner of a panel of one depends on its judge" {
  expect summary(panel_of("abc", "a>b>c")) == ["a wins Ana", "b wins Ana", "c loses"]
}

test "a card that the chair moved stays put in every recount" {
  var panel = panel_of("abc", "a>b>c a>c>b a>b>c")
  panel.add_move(Move { proposal: id('c'), to: 2, reason: "Urgent" })
  expect summary(panel) == ["a wins", "c wins", "b loses"]
}
