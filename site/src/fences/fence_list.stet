// The fences that New race offers.
import icons { Icon }
import widgets/dialog
import ../rules/course { Course }
import ../rules/design { Design }
import ../rules/shelf { Refusal }
import ../strip { Strip }
import ../words
import ./editor { Draft }
import ./kept

pub view FenceList(picked: Course, on.pick: Text, on.open: Draft, on.share: Design) {
  var refusal: Refusal? = none

  action ask_to_delete(asked: Design) {
    skip if running

    @refusal = none
    if await dialog.confirm("Delete {asked.name}?", accept: "Delete", is_destructive: true) {
      kept.delete(asked) catch why { @refusal = why }
    }
  }

  // This takes the focus when a deleted fence's buttons go.
  <fieldset tabindex="-1">
    <legend>"Fence"</legend>
    for listed in kept.listed key listed.title() {
      <div class="listed">
        <label>
          <input
            type="radio"
            name="course"
            checked={listed == picked}
            on.change={on.pick(listed.title())}
          />
          <span>
            "{listed.title()} " <small>"{listed.fence().finish()} posts"</small>
            <Strip fence={listed.fence()}/>
          </span>
        </label>
        <Actions
          listed={listed}
          on.open={on.open(value)}
          on.share={on.share(value)}
          on.delete={ask_to_delete(value)}
        />
      </div>
    }
    if @refusal is some(why) {
      // Below a long list, this would be out of sight.
      <p
        id="not-deleted"
        class="danger"
        role="alert"
        on.mount={Window.scroll_into_view("not-deleted")}
      >
        {words.why_refused(why)}
      </p>
    }
    <button type="button" on.click={on.open(Draft {})}>
      <Icon name={icons.plus}/>"Build a fence"
    </button>
  </fieldset>
}

view Actions(listed: Course, on.open: Draft, on.share: Design, on.delete: Design) {
  name = listed.title()
  fence = listed.fence()

  <div class="actions">
    <Action verb="Copy" name={name} on.press={on.open(Draft { fence })}/>
    if listed is :own(built) {
      <Action verb="Edit" name={name} on.press={on.open(Draft { name, fence, replacing: built })}/>
      <Action verb="Share" name={name} on.press={on.share(built)}/>
      <Action verb="Delete" name={name} on.press={on.delete(built)}/>
    }
  </div>
}

view Action(verb: Str, name: Str, on.press) {
  <button type="button" class="ghost small" aria-label="{verb} {name}" on.click={on.press()}>
    {verb}
  </button>
}
