import ./session
import ./views/board { Board }

view Page() {
  <header class="masthead">
    <hgroup><p>"Proposal Ranking Panel"</p><h1>{session.panel.title}</h1></hgroup>
  </header>
  <main><Board/></main>
}
