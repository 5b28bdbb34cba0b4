// Starting another panel, and keeping one in a file.
import browser
import icons { Icon }
import json
import page
import uploads
import widgets/dialog
import widgets/menus
import ../rules/panel { Name, Panel }
import ../rules/sample { is_untouched_sample, sample_id, sample_panel }
import ../screens
import ../session
import ./questions { confirm }

pub view PanelMenu() {
  var is_opening = false

  <menus.Menu class="ghost icon" aria-label="Panel menu">
    view label() { <Icon name={icons.ellipsis}/> }
    <menus.MenuItem on.click={start_afresh()}>"New panel"</menus.MenuItem>
    <menus.MenuItem on.click={save_file()}>"Save to a file"</menus.MenuItem>
    <menus.MenuItem on.click={@is_opening = true}>"Open a file…"</menus.MenuItem>
    <menus.MenuItem on.click={switch_to(sample_panel())}>"Open the sample"</menus.MenuItem>
  </menus.Menu>
  if @is_opening { <OpenDialog on.close={@is_opening = false}/> }
}

fn start_afresh() { switch_to(Panel(page.uuid())) }

action switch_to(panel: Panel) {
  skip if running

  is_empty = session.panel.proposals.is_empty() and session.panel.judges.is_empty()
  if not is_empty and not is_untouched_sample(session.panel) {
    detail = "Its ballots and moves will be lost, unless you've saved it to a file."
    if not await confirm(
      "Replace this panel?",
      detail: detail,
      accept: "Replace",
      is_destructive: true,
    ) {
      return
    }
  }

  session.open(panel)
  screens.go_to(if panel.stage == :ranking { :proposals } else { :board })
}

fn save_file() {
  Files.download(File([json.encode(session.panel)], "panel.json"))
}

view OpenDialog(on.close) {
  var is_refused = false

  action read_file(file: File) {
    skip if running

    if await Files.read_text(file) is some(text) and json.try_decode<Panel>(text) is some(panel) {
      switch_to(panel)
      await on.close()
    } else {
      @is_refused = true
    }
  }

  <dialog.Dialog aria-label="Open a panel" on.close={on.close()}>
    <div class="stack">
      <h2>"Open a panel"</h2>
      <uploads.DropZone class="empty" on.files={for file in value { read_file(file) }}>
        <p>"Drop a saved panel here."</p>
        <uploads.FileButton
          accept=".json"
          multiple={false}
          on.files={for file in value { read_file(file) }}
        >
          "Choose a file"
        </uploads.FileButton>
      </uploads.DropZone>
      if @is_refused {
        <p class="danger" role="alert">"That file isn't a saved panel."</p>
      }
      <button on.click={on.close()}>"Cancel"</button>
    </div>
  </dialog.Dialog>
}

pub view SampleBanner() {
  if session.is_unreadable {
    <p class="alert danger">
      "The panel that this browser had saved couldn't be read, so here is the sample."
    </p>
  }
  if session.panel.id == sample_id {
    <div class="banner">
      <p>
        <b>"This is a sample."</b>
        " Each judge sorts the proposals into tiers in private, and the page combines their ballots."
      </p>
      // Trying a ballot reopens them all, which would withdraw any moves and offers without a
      // question.
      if not session.is_ranking
          and session.panel.moves.is_empty()
          and session.panel.offers.is_empty() {
        <button class="small" on.click={try_a_ballot()}>"Try a ballot"</button>
      }
      <button class="small primary" on.click={start_afresh()}>"Start your own"</button>
    </div>
  }
}

fn try_a_ballot() {
  session.reopen_ballots()
  screens.go_to(:ballots)
  for number in 1..=session.panel.judges.size + 1 {
    name = Name(if number == 1 { "Guest" } else { "Guest {number}" })
    if session.add_judge(name) is some(guest) { return screens.show_ballot(guest) }
  }
}
