// A button for each post, which switches it between firm ground and ditch.
import widgets/list_keys
import ../rules/design
import ../rules/fence { Fence, Post }

pub view PostGrid(fence: Fence, on.switch: Post) {
  live too_wide = design.too_wide_ditches(fence)

  // The first button is post 1's.
  fn move_focus(event: KeyEvent, from: Post) {
    move = list_keys.move_for(event.key, :row) else return
    to = list_keys.item_after(move, from - 1, fence.finish() - 1, :stop, _ => true) else return
    event.prevent_default()
    Window.focus("post-{to + 1}")
  }

  <div class="posts" role="group" aria-label="Ditches">
    <span>"Start"</span>
    for post in 1..fence.finish() {
      <button
        id="post-{post}"
        type="button"
        class="plain"
        class.too-wide={@too_wide.any(ditch => ditch.has(post))}
        aria-label="Ditch at post {post}"
        aria-pressed={fence.is_ditch(post)}
        on.click={on.switch(post)}
        on.keydown={move_focus(event, post)}
      >
        "{post}"
      </button>
    }
    <span>"Home"</span>
  </div>
}
