import browser { window }
import icons { Icon }
import widgets/toasts

// Copies the full address of one of this site's screens.
pub view CopyLink(path: Str) {
  fn copy_link() {
    link: Text = "{window.location.origin}{path}"
    if await Clipboard.write(link) {
      toasts.show("The link is copied.", kind: :success)
    } else {
      toasts.show("Copy this link by hand: {link}", duration: 0s)
    }
  }

  <button type="button" on.click={await copy_link()}><Icon name={icons.link}/>"Copy link"</button>
}
