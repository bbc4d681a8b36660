// The button that copies a shelf.
import icons { Icon }
import widgets/toasts

// `count` is such as "2 books", and `advice` says what else to try if the browser refuses.
pub view CopyButton(text: fn() -> Text, count: Str, advice: Str = "") {
  action copy_list() {
    skip if running

    copied = Text(count)
    if await Clipboard.write(text()) {
      toasts.show("Copied {copied}.", kind: :success)
    } else {
      toasts.show("This browser wouldn't copy the list. {advice}".trim(), kind: :error)
    }
  }

  <button class="primary" on.click={copy_list()}><Icon name={icons.clipboard}/>"Copy list"</button>
}
