// Links that carry a whole design after their `#`.
import browser
import router
import widgets/toasts
import ./editor
import ./rules/link_code

pub action copy_link() {
  skip if running

  (address, _) = window.location.href.cut('#')
  if await Clipboard.write("{address}#{link_code.write(editor.current)}") {
    toasts.show("Copied a link to this projection.", kind: :success)
  } else {
    toasts.show("This browser wouldn't copy the link.", kind: :error)
  }
}

task open_link {
  restart on router.fragment()

  code = router.fragment()
  if code.is_empty() { return }
  if link_code.read(code) is some(shared) {
    editor.open_shared(shared)
    toasts.show("Opened the projection from the link.")
  } else {
    toasts.show("That link is damaged, so it wasn't opened.", kind: :warning)
  }

  // Otherwise a reload would open the link again, over any changes that had been made since.
  router.replace("#")
}
