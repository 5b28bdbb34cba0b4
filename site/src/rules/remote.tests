import ./helpers { Marks, ballot_from, ballot_of, panel_of }

const ana = JudgeId(7)

fn anas_reply(panel: Panel, ballot: Ballot) -> Text {
  code = invitation_code(panel, ana) else panic("Ana is a judge")
  reply_code(read_invitation(code) else panic("the code is whole"), ballot)
}

test "any ballot comes back as it was sent, even in several lines" (marks: Marks) {
  panel = panel_of("abcdef", "a")
  code = anas_reply(panel, ballot_from(marks))
  reply = read_reply(panel, " {code[..20]}\r\n {code[20..]}\n")
  expect reply.judge == ana and reply.ballot == ballot_from(marks)
}

test "any text survives packing" (text: Text) { expect unpack(pack(text)) == text }

test "a code that's cut short or mistyped is refused" {
  panel = panel_of("abcdef", "a")
  code = anas_reply(panel, ballot_of("a>b/c"))
  for at in 1..code.size - 1 {
    expect read_reply(panel, code[..at]) fails Refusal.damaged
    typo = if code[at] == 'x' { "y" } else { "x" }
    expect read_reply(panel, "{code[..at]}{typo}{code[at + 1..]}") fails Refusal.damaged
  }
}

test "a code is refused by another panel, and once its judge has gone" {
  var panel = panel_of("abcdef", "a")
  code = anas_reply(panel, ballot_of("a>b"))
  expect read_reply(Panel("another"), code) fails Refusal.other_panel
  panel.reopen_ballots()
  panel.remove_judge(ana)
  expect read_reply(panel, code) fails Refusal.unknown_judge
}
