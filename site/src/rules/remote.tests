import ./helpers { Marks, ballot_from, ballot_of, panel_of }
import ./sample { sample_panel }

const ana = JudgeId(7)

fn anas_reply(panel: Panel, ballot: Ballot) -> Text {
  code = invitation_code(panel, ana) else panic("Ana is a judge")
  reply_code(read_invitation(code) else panic("the code is whole"), ballot)
}

test "any ballot comes back as it was sent, even in several lines" (marks: Marks) {
  panel = panel_of("abcdef", "a")
  code = anas_reply(panel, ballot_from(marks))
  reply = read_reply(panel, " {code[..20]}\r\n {code[20..]}\n")
  expect reply.judge == ana and reply.ballot == ballot_from(marks)
}

test "any text survives packing" (text: Text) { expect unpack(pack(text)) == text }

test "a code that's cut short or mistyped is refused" {
  panel = panel_of("abcdef", "a")
  code = anas_reply(panel, ballot_of("a>b/c"))
  for at in 1..code.size - 1 {
    expect read_reply(panel, code[..at]) fails Refusal.damaged
    typo = if code[at] == 'x' { "y" } else { "x" }
    expect read_reply(panel, "{code[..at]}{typo}{code[at + 1..]}") fails Refusal.damaged
  }
}

test "a code is refused by another panel, and once its judge has gone" {
  var panel = panel_of("abcdef", "a")
  code = anas_reply(panel, ballot_of("a>b"))
  expect read_reply(Panel("another"), code) fails Refusal.other_panel
  panel.reopen_ballots()
  panel.remove_judge(ana)
  expect read_reply(panel, code) fails Refusal.unknown_judge
}

test "each of the sample's judges is sent every proposal, and their whole ballot comes back" {
  var panel = sample_panel()
  expect panel.set_budget(60_000)
  for at, judge in panel.judges.keys() {
    (name, ballot) = panel.counted_ballots()[at]
    invitation = read_invitation(invitation_code(panel, judge) else "") else panic("it's whole")
    expect invitation
      == Invitation { panel: panel.id, title: panel.title, judge, name, proposals: panel.proposals }
    expect read_reply(panel, reply_code(invitation, ballot))
      == Reply { panel: panel.id, judge, name, ballot }
  }
}

test "without a budget, an invitation has no amounts" {
  panel = sample_panel()
  invitation = read_invitation(invitation_code(panel, panel.judges.keys()[0]) else "")
  expect panel.budget is none and panel.unpriced().is_empty()
  expect invitation?.proposals.values()
    == panel.proposals.values().map(it => Proposal { title: it.title, detail: it.detail })
}

test "an invitation is the same whatever anyone has ranked" {
  expect invitation_code(panel_of("abcdef", "a>b c/d"), ana)
    == invitation_code(panel_of("abcdef", "f e>a"), ana)
}

// Links and codes outlive the page that made them, and Stet doesn't check them as saved types.
test "a link and a code that have already been sent still read" {
  link = "mqyYcnsicGFuZWwiOiJ0ZXN0IiwidGl0bGUiOiIiLCJqdWRnZSI6MywibmFtZSI6IkFuYSIsInByb3Bvc2FscyI6W1sxLHsidGl0bGUiOiJBcGlhcnkiLCJkZXRhaWwiOiIifV0sWzIseyJ0aXRsZSI6IkJha2VyeSIsImRldGFpbCI6IiJ9XV19"
  code = "LWx3M3sicGFuZWwiOiJ0ZXN0IiwianVkZ2UiOjMsIm5hbWUiOiJBbmEiLCJiYWxsb3QiOnsibWFya3MiOltbMSx7InJhbmtlZCI6InN0cm9uZ2VzdCJ9XSxbMiwic2tpcHBlZCJdXX19"
  panel = panel_of("ab", "b")
  expect read_invitation(link)?.proposals == panel.proposals
  expect invitation_code(panel, JudgeId(3)) == link
  expect read_reply(panel, code).ballot == ballot_of("a/b")
}
