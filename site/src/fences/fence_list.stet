// The fences that New race offers.
import icons { Icon }
import ../rules/course { Course }
import ../strip { Strip }
import ./editor { Draft }
import ./kept

pub view FenceList(picked: Course, on.pick: Text, on.open: Draft) {
  <fieldset>
    <legend>"Fence"</legend>
    for listed in kept.listed key listed.title() {
      <div class="listed">
        <label>
          <input
            type="radio"
            name="course"
            checked={listed == picked}
            on.change={on.pick(listed.title())}
          />
          <span>
            "{listed.title()} " <small>"{listed.fence().finish()} posts"</small>
            <Strip fence={listed.fence()}/>
          </span>
        </label>
        <Actions listed={listed} on.open={on.open(value)}/>
      </div>
    }
    <button type="button" on.click={on.open(Draft {})}><Icon name={icons.plus}/>"Build a fence"</button>
  </fieldset>
}

view Actions(listed: Course, on.open: Draft) {
  name = listed.title()
  fence = listed.fence()
  <div class="actions">
    <Action verb="Copy" name={name} on.press={on.open(Draft { fence })}/>
    if listed is :own(_) {
      <Action verb="Edit" name={name} on.press={on.open(Draft { name, fence, replacing: name })}/>
    }
  </div>
}

view Action(verb: Str, name: Str, on.press) {
  <button type="button" class="ghost small" aria-label="{verb} {name}" on.click={on.press()}>
    {verb}
  </button>
}
