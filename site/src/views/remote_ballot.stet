// What a judge sees after following the chair's link. It doesn't touch this browser's own panel.
import icons { Icon }
import json { Json }
import storage
import ../rules/ballot { Ballot }
import ../rules/remote { Invitation, read_invitation, reply_code }
import ./ballot_paper { BallotPaper }
import ./copy_field { CopyField }

// The invitation goes after the #, which a browser never sends to the site's host.
pub const link_prefix = "ballot="

data SavedBallot { ballot: Ballot = Ballot {} }
SavedBallot is Json

pub view RemoteBallot(code: Str) {
  if read_invitation(code) is some(invitation) {
    <Invited key={code} invitation={invitation}/>
  } else {
    <main>
      <section class="box notice">
        <Icon name={icons.unlink}/>
        <h2>"This link is damaged"</h2>
        <p>"It may have been cut short on the way. Ask the chair to send it again."</p>
      </section>
    </main>
  }
}

view Invited(invitation: Invitation) {
  var is_done = false
  live saved =
    storage.slot("ballot/{invitation.panel}/{Int(invitation.judge)}", SavedBallot {}, area: :unsent)

  if @is_done {
    <main>
      <section class="box notice">
        <Icon name={icons.send}/>
        <h2>"Now send this code to the chair"</h2>
        <p>
          "Your ballot counts once they've pasted it in. It holds your tiers, so send it to them alone."
        </p>
        <CopyField label="Your code" text={reply_code(invitation, @saved.value.ballot)}/>
        <button class="ghost" on.click={@is_done = false}>"Change my ballot"</button>
      </section>
    </main>
  } else {
    <BallotPaper
      panel_title={invitation.title}
      judge={invitation.name}
      proposals={invitation.proposals}
      ballot={@saved.value.ballot}
      on.place={@saved.change(it => it.ballot.place(value.proposal, value.mark))}
      on.hand_in={@is_done = true}
    />
  }
}
