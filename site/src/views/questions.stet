// Asks before a change to the panel.
import widgets/dialog
import widgets/toasts
import ../session

// Another tab may open a different panel while the question is up. Its cards and judges can have
// the same numbers as this one's, so a yes would change the wrong ones, and counts as a no.
pub fn confirm(
  question: Str,
  detail: Str = "",
  accept: Str? = none,
  is_destructive: Bool = false,
) -> Bool {
  asked_about = copy session.panel.id
  is_yes =
    await dialog.confirm(question, detail: detail, accept: accept, is_destructive: is_destructive)
  if is_yes and session.panel.id != asked_about {
    toasts.show("Another tab has opened a different panel, so nothing was changed.", kind: :error)
    return false
  }

  is_yes
}
