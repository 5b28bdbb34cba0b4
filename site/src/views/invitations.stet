// The chair's side of ranking on other devices: sending a link, and taking in the code that
// returns.
import browser
import router
import widgets/dialog
import widgets/toasts
import ../rules/panel { JudgeId }
import ../rules/remote { Refusal, invitation_code, read_reply }
import ../session
import ./copy_field { CopyField }
import ./questions { confirm }
import ./remote_ballot { link_prefix }

pub view InviteButton(judge: JudgeId, name: Str) {
  var link: Text? = none

  fn make_link() {
    code = invitation_code(session.panel, judge) else return
    @link = "{window.origin}{router.url.cut('#').0}#{link_prefix}{code}"
  }

  <button
    aria-label="Send a link to {name}"
    disabled={session.panel.proposals.is_empty()}
    on.click={make_link()}
  >
    "Send a link"
  </button>
  if @link is some(link) {
    <dialog.Dialog aria-label="{name}'s link" on.close={@link = none}>
      <div class="stack">
        <h2>"{name}'s link"</h2>
        <p>
          "It opens a ballot on their own device. When they hand in, they get a code to send back to you."
        </p>
        <CopyField label="Link" text={link}/>
        <button on.click={@link = none}>"Done"</button>
      </div>
    </dialog.Dialog>
  }
}

pub view ReplyForm() {
  var code = ""
  var refusal: Refusal? = none

  action take_in() {
    skip if running

    reply = read_reply(session.panel, @code) catch problem {
      @refusal = problem
      return
    }

    if session.add_ballot(reply.judge, reply.ballot) { return report_as_in(reply.name) }

    is_begun = session.panel.open_ballot(reply.judge) is not none
    state = if is_begun { "begun here" } else { "handed in" }
    question = "Replace the ballot that {reply.name} has {state}?"
    if not await confirm(question, accept: "Replace") { return }

    // Another tab may have begun the discussion, or removed the judge, while that question was
    // open.
    if not session.is_ranking {
      return toasts.show("The ballots are already locked.", kind: :error)
    }

    if not session.panel.judges.has(reply.judge) {
      @refusal = :unknown_judge
      return
    }

    session.replace_ballot(reply.judge, reply.ballot)
    report_as_in(reply.name)
  }

  fn report_as_in(name: Str) {
    @code = ""
    toasts.show("{name}'s ballot is in", kind: :success)
  }

  <section class="box">
    <h3>"Ballots from other devices"</h3>
    <p>"A judge who ranks from a link gets a code at the end. Paste it here."</p>
    <form class="one-line" on.submit={take_in()}>
      <input
        aria-label="Ballot code"
        placeholder="Ballot code"
        autocomplete="off"
        value={edit @code}
        on.input={@refusal = none}
      />
      <button disabled={@code.is_blank()}>"Add ballot"</button>
    </form>
    if @refusal is some(refusal) {
      <div class="danger" role="alert">{refusal_text(refusal)}</div>
    }
  </section>
}

table refusal_text(refusal: Refusal) -> Str {
  :damaged       => "That isn't a whole ballot code. Ask the judge to copy it again."
  :other_panel   => "That ballot is for a different panel."
  :unknown_judge => "That ballot's judge is no longer on this panel."
}
