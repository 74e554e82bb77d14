// The fences that New race offers.
import ../rules/course { Course }
import ../strip { Strip }
import ./kept

pub view FenceList(picked: Course, on.pick: Text) {
  <fieldset>
    <legend>"Fence"</legend>
    for listed in kept.listed key listed.title() {
      <div class="listed">
        <label>
          <input
            type="radio"
            name="course"
            checked={listed == picked}
            on.change={on.pick(listed.title())}
          />
          <span>
            "{listed.title()} " <small>"{listed.fence().finish()} posts"</small>
            <Strip fence={listed.fence()}/>
          </span>
        </label>
      </div>
    }
  </fieldset>
}
