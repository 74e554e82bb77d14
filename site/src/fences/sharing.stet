// Showing a fence's link, and opening one.
import browser
import router
import widgets/dialog
import ../rules/design { Design }
import ../rules/link
import ./editor { Draft, Editor }

live address = Text(router.url.cut('#').0)
live path = Text(@address.cut('?').0)
live opened_link = link.read(@address.cut('?').1 else "")

pub view Share(shared: Design, on.close) {
  var whole_link = "{window.origin}{@path}?{link.query_of(shared)}"
  var notice = ""

  fn copy_link() {
    is_copied = await Clipboard.write(@whole_link)
    @notice = if is_copied { "Copied." } else { "This browser wouldn't copy it. Copy it by hand." }
  }

  <dialog.Dialog aria-label="Share {shared.name}" on.close={on.close()}>
    <form on.submit={await copy_link()}>
      <h2>"Share {shared.name}"</h2>
      <label>"Link" <textarea readonly value={@whole_link}></textarea></label>
      <p role="status">{@notice}</p>
      <footer>
        <button type="button" on.click={on.close()}>"Close"</button>
        <button class="primary" autofocus>"Copy the link"</button>
      </footer>
    </form>
  </dialog.Dialog>
}

// What the page's own address has to offer. `on.save` is given the name of the fence that was kept.
pub view OpenedLink(on.save: Text) {
  fn finish_saving(name: Text) {
    forget_link()
    on.save(name)
  }

  match @opened_link {
    :no_fence => {}
    :refused => <div class="alert danger row" role="alert">
      <p>"That link's fence is garbled or breaks the rules, so it wasn't opened."</p>
      <button class="end" on.click={forget_link()}>"Dismiss"</button>
    </div>
    :offers(name, fence) => <Editor
      draft={Draft { name, fence }}
      on.save={finish_saving(value)}
      on.cancel={forget_link()}
    />
  }
}

// Neither a reload nor Back then offers the fence again.
fn forget_link() { router.replace("/") }
