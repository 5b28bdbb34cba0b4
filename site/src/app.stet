import widgets/dialog
import widgets/tooltips
import ./session
import ./views/board { Board }
import ./views/details { DetailsSheet }
import ./views/move_dialog { MoveDialog }

view Page() {
  <header class="masthead">
    <hgroup><p>"Proposal Ranking Panel"</p><h1>{session.panel.title}</h1></hgroup>
  </header>
  <main><Board/></main>
  <DetailsSheet/>
  <MoveDialog/>
  <tooltips.Tooltips/>
  <dialog.ConfirmDialog/>
}
