import widgets/dialog
import widgets/tabs
import widgets/tooltips
import ./screens { Screen }
import ./session
import ./views/board { Board }
import ./views/details { DetailsSheet }
import ./views/final_list { FinalList }
import ./views/judges { Judges, Sealed }
import ./views/move_dialog { MoveDialog }
import ./views/pairs { Pairs }

view Page() {
  <Meeting/>
  <tooltips.Tooltips/>
  <dialog.ConfirmDialog/>
}

view Meeting() {
  <header class="masthead">
    <hgroup><p>"Proposal Ranking Panel"</p><h1>{session.panel.title}</h1></hgroup>
    <tabs.Tabs
      id="screens"
      aria-label="Steps"
      items={Screen.all}
      selected={screens.current}
      on.select={screens.go_to(value)}
    >
      view label(screen) { {screen.label} }
    </tabs.Tabs>
  </header>
  <main><tabs.Panel id="screens"><CurrentScreen/></tabs.Panel></main>
  <DetailsSheet/>
  <MoveDialog/>
}

view CurrentScreen() {
  match screens.current {
    :ballots => <Judges/>
    _ if session.is_ranking => <Sealed/>
    :board => <Board/>
    :pairs => <Pairs/>
    :final_list => <FinalList/>
  }
}
