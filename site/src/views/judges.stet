// Who is judging, how far each has got, and the switch between ranking and discussion.
import avatar { Avatar }
import icons { Icon }
import ../rules/panel { Judge, JudgeId, Name }
import ../screens
import ../session
import ./invitations { InviteButton, ReplyForm }
import ./questions { confirm }
import ./words { list_text, unpriced_text }

pub view Judges() {
  <div class="with-aside">
    <section class="box" aria-label="Judges" tabindex="-1">
      <h3>"Judges"</h3>
      if session.panel.judges.is_empty() {
        <p>"Add each member of the committee. Each gets a ballot of their own."</p>
      }
      if session.panel.proposals.is_empty() {
        <p>"There's nothing to rank yet. List the proposals first."</p>
      }
      <ul>
        for id, judge in session.panel.judges { <JudgeRow id={id} judge={judge}/> }
      </ul>
      if session.is_ranking { <NewJudge/> }
    </section>
    <aside class="stack">
      if session.is_ranking { <BeginDiscussion/><ReplyForm/> } else { <ReopenBallots/> }
    </aside>
  </div>
}

view JudgeRow(id: JudgeId, judge: Judge) {
  <li class="judge">
    <Avatar name={judge.name}/>
    <div>
      <strong>{judge.name}</strong>
      <small class="status" class.success={judge.is_handed_in}>{progress_text(judge)}</small>
    </div>
    if session.is_ranking {
      if judge.is_handed_in {
        <button
          class="ghost"
          aria-label="Change {judge.name}'s ballot"
          on.click={take_back(id, judge.name)}
        >
          "Change"
        </button>
      } else {
        <button
          aria-label="Rank here as {judge.name}"
          disabled={session.panel.proposals.is_empty()}
          on.click={screens.show_ballot(id)}
        >
          "Rank here"
        </button>
      }
      <InviteButton judge={id} name={judge.name}/>
      <button
        class="ghost icon"
        aria-label="Remove {judge.name}"
        data-tip="Remove"
        on.click={remove(id, judge.name)}
      >
        <Icon name={icons.trash_2}/>
      </button>
    }
  </li>
}

fn progress_text(judge: Judge) -> Text {
  (placed, total) = (session.panel.cards_placed(judge), session.panel.proposals.size)
  if judge.is_handed_in {
    return if placed == total { "Handed in" } else { "Handed in, with {total - placed} not placed" }
  }

  if not session.is_ranking { return "Not handed in, so not counted" }
  if placed == 0 { "Not started" } else { "{placed} of {total} placed" }
}

action take_back(id: JudgeId, name: Text) {
  skip if running

  detail = "This shows their ballot, which then has to be handed in again."
  if await confirm("Are you {name}?", detail: detail, accept: "I'm {name}") {
    session.take_back(id)
    screens.show_ballot(id)
  }
}

action remove(id: JudgeId, name: Text) {
  skip if running

  if await confirm(
    "Remove {name}?",
    detail: "Their ballot is deleted too.",
    accept: "Remove",
    is_destructive: true,
  ) {
    session.remove_judge(id)
  }
}

view NewJudge() {
  var typed = ""
  var is_taken = false

  fn add() {
    name = Name.of(@typed.trim()) else return
    @is_taken = session.add_judge(name) is none
    if not @is_taken { @typed = "" }
  }

  <form class="one-line" on.submit={add()}>
    <input
      aria-label="Judge's name"
      placeholder="Judge's name"
      value={edit @typed}
      on.input={@is_taken = false}
    />
    <button disabled={@typed.is_blank()}><Icon name={icons.plus}/>"Add judge"</button>
  </form>
  if @is_taken {
    <div class="danger" role="alert">"There's already a judge with that name."</div>
  }
}

view BeginDiscussion() {
  live count = session.panel.handed_in()

  <section class="box">
    <h3>"{@count} of {session.panel.judges.size} handed in"</h3>
    <progress
      aria-label="Ballots handed in"
      value={@count}
      max={max(1, session.panel.judges.size)}
    ></progress>
    <p>"Nobody sees a result until the discussion begins. The ballots are then locked."</p>
    if session.panel.lacks_amounts() {
      <div class="alert warning" role="status">{unpriced_text(session.panel)}</div>
    }
    <button
      class="primary"
      disabled={@count == 0 or session.panel.lacks_amounts()}
      on.click={begin_discussion()}
    >
      "Begin the discussion"
    </button>
  </section>
}

action begin_discussion() {
  skip if running

  // Another tab may add a judge, or take a ballot back, while the question is up.
  var named = List<Name>()
  while late_judges().any(name => not named.has(name)) {
    named = late_judges()
    question = "Begin without {list_text(named)}?"
    detail = "A ballot that isn't handed in won't be counted."
    if not await confirm(question, detail: detail, accept: "Begin anyway") { return }
  }

  // It may also set a budget, and this screen then says which amounts are missing.
  if session.panel.lacks_amounts() { return }
  session.begin_discussion()
  screens.go_to(:board)
}

fn late_judges() -> List<Name> {
  session.panel.judges.values().filter(judge => not judge.is_handed_in).map(judge => judge.name)
}

view ReopenBallots() {
  <section class="box">
    <h3><Icon name={icons.lock}/>"The ballots are locked"</h3>
    <p>
      "The discussion has begun. Reopen the ballots to change one, or to add a judge or a proposal."
    </p>
    <button on.click={reopen_ballots()}>"Reopen the ballots"</button>
  </section>
}

action reopen_ballots() {
  skip if running

  // Another tab may add a move or an offer while the question is up.
  var moves = 0, offers = 0
  while session.panel.moves.size > moves or session.panel.offers.size > offers {
    moves = session.panel.moves.size
    offers = session.panel.offers.size
    var lost = List<Text>()
    if moves > 0 { lost.push(moves.with_noun("move", "moves")) }
    if offers > 0 { lost.push(offers.with_noun("offer", "offers")) }
    detail = "The chair's {list_text(lost)} will be withdrawn, since the ranking may change."
    if not await confirm(
      "Reopen the ballots?",
      detail: detail,
      accept: "Reopen",
      is_destructive: true,
    ) {
      return
    }
  }

  session.reopen_ballots()
}

// This stands in for every screen of results while the judges are still ranking.
pub view Sealed() {
  <section class="box notice">
    <Icon name={icons.eye_off}/>
    <h2>"The results are sealed"</h2>
    <p>
      "They appear when the chair begins the discussion, so that no judge is swayed by another."
    </p>
    <button class="primary" on.click={screens.go_to(:ballots)}>"Go to the ballots"</button>
  </section>
}
