// The dialog in which a fence is laid out. Nothing is kept until it's saved.
import icons { Icon }
import unicode
import worker
import ../rules/design { Design }
import ../rules/edited_layout { EditedLayout }
import ../rules/fence { Fence, Post }
import ../rules/shelf { Refusal }
import ../rules/surprise
import ../strip { Strip }
import ../words
import ./first_chance { FirstChance }
import ./kept
import ./post_grid { PostGrid }

// What the editor opens on. `replacing` is the kept fence that's being edited, as it was then.
pub data Draft { name: Text = "", fence: Fence = Fence(".".repeat(40)), replacing: Design? = none }

// `on.save` is given the name that the fence was kept under.
pub view Editor(draft: Draft, on.save: Text, on.cancel) {
  var name = draft.name
  var layout = EditedLayout(draft.fence)
  var refusal: Refusal? = none

  live fence = @layout.showing()
  live is_length_refused = @layout.length() is none
  live can_save = not @is_length_refused and design.is_allowed(@fence)

  fn type_length(typed: Text) {
    lay_out_surprise.stop()
    @layout.type_length(typed)
  }

  fn switch(post: Post) {
    lay_out_surprise.stop()
    @layout.switch(post)
  }

  // An edit stops this, so that a late surprise can't undo it.
  action lay_out_surprise() {
    restart if running

    posts = @layout.length() else return
    seed = Random.below(1_000_000_000)

    // If no worker can be loaded, the page does the work itself.
    found = await worker.run(() => surprise.lay_out(posts, seed)) else surprise.lay_out(posts, seed)
    @layout.replace_with(found)
  }

  fn save() {
    kept.save(@name, @fence, draft.replacing) catch why {
      @refusal = why
      return
    }

    on.save(unicode.trim(@name))
  }

  // A `dialog.Dialog` would throw the layout away at a stray tap beside it.
  <dialog class="editor" aria-label="Fence editor" on.cancel={on.cancel()}>
    <form on.submit={save()}>
      <h2>
        if draft.replacing is none { "New fence" } else { "Edit fence" }
      </h2>
      <div class="fields">
        <label>
          "Name" <input autocomplete="off" value={edit @name} on.input={@refusal = none}/>
        </label>
        <label>
          "Posts"
          <input
            inputmode="numeric"
            autocomplete="off"
            aria-invalid={@is_length_refused}
            value={@layout.typed_length}
            on.input={type_length(value)}
          />
        </label>
        <button
          type="button"
          disabled={@is_length_refused}
          aria-busy={lay_out_surprise.running}
          on.click={lay_out_surprise()}
        >
          <Icon name={icons.shuffle}/>"Surprise me"
        </button>
      </div>
      <p class="muted">"Press a post to switch it between firm ground and ditch."</p>
      <PostGrid fence={@fence} on.switch={switch(value)}/>
      <div class="summary">
        <Strip fence={@fence}/>
        <div class="verdict" role="status">
          if @is_length_refused {
            <p class="danger">
              "A fence has a whole number of posts, from {design.fewest_posts} to {design.most_posts}."
            </p>
          }
          <WideDitches fence={@fence}/>
          if @can_save { <FirstChance fence={@fence}/> }
        </div>
        if @refusal is some(why) {
          <p class="danger" role="alert">{words.why_refused(why)}</p>
        }
        <div class="row">
          <button type="button" class="end" on.click={on.cancel()}>"Cancel"</button>
          <button class="primary" disabled={not @can_save}>"Save"</button>
        </div>
      </div>
    </form>
  </dialog>
}

view WideDitches(fence: Fence) {
  ranges = design.too_wide_ditches(fence).map(ditch => "{ditch.first}–{ditch.last}")

  if ranges.is_empty() { return }
  <p class="danger">
    if ranges.size == 1 {
      "The ditch at posts {ranges[0]} is too wide. "
    } else {
      "The ditches at posts {ranges.join(", ")} are too wide. "
    }
    {words.why_refused(:bad_layout)}
  </p>
}
