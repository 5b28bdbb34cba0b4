import router
import site
import widgets/dialog
import widgets/tabs
import widgets/toasts
import widgets/tooltips
import ./rules/ballot { Ballot }
import ./rules/panel { JudgeId, Panel }
import ./rules/sample { sample_panel }
import ./screens { Screen }
import ./session
import ./views/ballot_paper { BallotPaper }
import ./views/board { Board }
import ./views/details { DetailsSheet }
import ./views/final_list { FinalList }
import ./views/judges { Judges, Sealed }
import ./views/move_dialog { MoveDialog }
import ./views/offer_dialog { OfferDialog }
import ./views/pairs { Pairs }
import ./views/panel_menu { PanelMenu, SampleBanner }
import ./views/proposals { Proposals }
import ./views/questions { confirm }
import ./views/remote_ballot { RemoteBallot, link_prefix }

const config = site.Config { base: "./" }

// No control deletes a ballot, a proposal, a move or an offer, or reveals a handed-in ballot,
// without a yes. Replacing the panel and reopening the ballots don't always ask, and are only
// tested.
claim before session.remove_judge(_) { confirm returned true and dialog.confirm returned true }
claim before session.remove_proposal(_) { confirm returned true and dialog.confirm returned true }
claim before session.withdraw_move(_, _) { confirm returned true and dialog.confirm returned true }
claim before session.withdraw_offer(_, _) { confirm returned true and dialog.confirm returned true }
claim before session.replace_ballot(_, _) { confirm returned true and dialog.confirm returned true }
claim before session.take_back(_) { confirm returned true and dialog.confirm returned true }

claim before session.set_readers_needed(_, agreed) {
  agreed.is_empty() or (confirm returned true and dialog.confirm returned true)
}

// Nor can a control get round those, by calling the panel some other way.
claim never uses Panel.remove_judge except [session.remove_judge]
claim never uses Panel.remove_proposal except [session.remove_proposal]
claim never uses Panel.withdraw_move except [session.withdraw_move]
claim never uses Panel.withdraw_offer except [session.withdraw_offer]

claim never uses Panel.replace_ballot except [
  session.replace_ballot,
  Panel.add_ballot,
  sample_panel,
]

claim never uses Panel.take_back except [session.take_back]
claim never uses Panel.set_readers_needed except [session.set_readers_needed]

view Page() {
  if router.fragment().strip_prefix(link_prefix) is some(code) {
    <RemoteBallot code={code}/>
  } else if screens.voter is some(judge) and session.panel.open_ballot(judge) is some(ballot) {
    <LocalBallot judge={judge} ballot={ballot}/>
  } else {
    <Meeting/>
  }
  <tooltips.Tooltips/>
  <toasts.ToastList/>
  <dialog.ConfirmDialog/>
}

view LocalBallot(judge: JudgeId, ballot: Ballot) {
  <BallotPaper
    panel_title={session.title}
    judge={session.panel.judges.get(judge)?.name else ""}
    proposals={session.panel.ballot_cards()}
    ballot={ballot}
    on.place={session.mark(judge, value.proposal, value.mark)}
    on.hand_in={
      session.hand_in(judge)
      screens.hide_ballot()
    }
  >
    <button on.click={screens.hide_ballot()}>"Finish later"</button>
  </BallotPaper>
}

view Meeting() {
  <header class="masthead">
    <hgroup><p>"Proposal Ranking Panel"</p><h1>{session.title}</h1></hgroup>
    <tabs.Tabs
      id="screens"
      aria-label="Steps"
      items={Screen.all}
      selected={screens.current}
      on.select={screens.go_to(value)}
    >
      view label(screen) { {screen.label} }
    </tabs.Tabs>
    <PanelMenu/>
  </header>
  <main><SampleBanner/><tabs.Panel id="screens"><CurrentScreen/></tabs.Panel></main>
  <DetailsSheet/>
  <MoveDialog/>
  <OfferDialog/>
}

view CurrentScreen() {
  match screens.current {
    :proposals => <Proposals key={session.panel.id}/>
    :ballots => <Judges/>
    _ if session.is_ranking => <Sealed/>
    :board => <Board/>
    :pairs => <Pairs/>
    :final_list => <FinalList/>
  }
}
