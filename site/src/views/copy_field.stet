import icons { Icon }
import widgets/toasts

// Shows a long text, with a button that copies it.
pub view CopyField(label: Str, text: Str) {
  action copy_text() {
    skip if running

    if await Clipboard.write(text) {
      toasts.show("Copied", kind: :success)
    } else {
      toasts.show(
        "This browser wouldn't copy it. Select the text and copy it yourself.",
        kind: :error,
      )
    }
  }

  <div class="one-line">
    <input readonly aria-label={label} value={text}/>
    <button class="primary" autofocus on.click={copy_text()}>
      <Icon name={icons.clipboard}/>"Copy"
    </button>
  </div>
}
