// The dialog that sets up a race. Nothing changes until it's submitted.
import widgets/dialog
import ./fences/editor { Draft, Editor }
import ./fences/fence_list { FenceList }
import ./fences/kept
import ./fences/sharing { Share }
import ./game
import ./logbook
import ./rules/course { Course }
import ./rules/design { Design }
import ./setup { Opponent, Setup, default_name }

pub view NewRace(fence_name: Text, on.close) {
  var setup = Setup { ..logbook.setup, first: :red }
  var picked_name = fence_name
  var draft: Draft? = none
  var sharing: Design? = none

  // The fence may have been edited or deleted since it was picked or raced.
  live picked = kept.listed.first_where(listed => listed.title() == @picked_name) else Course.rabbit

  fn pick_saved(name: Text) {
    @picked_name = name
    @draft = none
  }

  fn start() {
    game.start(Setup { ..@setup, course: @picked })
    on.close()
  }

  <dialog.Dialog class="new-race" aria-label="New race" on.close={on.close()}>
    <form on.submit={start()}>
      <h2>"New race"</h2>
      <fieldset>
        <legend>"Race against"</legend>
        for opponent in Opponent.all {
          <label class="option">
            <input
              type="radio"
              name="opponent"
              checked={@setup.opponent == opponent}
              on.change={@setup.opponent = opponent}
            />
            match opponent {
              :boomer => <span>"Boomer " <small>"the page, who knows the odds"</small></span>
              :joey => <span>"Joey " <small>"the page, young and timid"</small></span>
              :friend => <span>"A friend " <small>"taking turns on this screen"</small></span>
            }
          </label>
        }
      </fieldset>
      <FenceList
        picked={@picked}
        on.pick={@picked_name = value}
        on.open={@draft = value}
        on.share={@sharing = value}
      />
      <div class="names">
        <label>
          "Your kangaroo"
          <input maxlength="14" placeholder={default_name(:red)} value={edit @setup.red_name}/>
        </label>
        if @setup.opponent == :friend {
          <label>
            "Your friend's"
            <input maxlength="14" placeholder={default_name(:blue)} value={edit @setup.blue_name}/>
          </label>
        }
      </div>
      <footer>
        if game.is_under_way { <p class="muted">"This ends the race that's under way."</p> }
        <button type="button" on.click={on.close()}>"Cancel"</button>
        <button class="primary">"Start"</button>
      </footer>
    </form>
  </dialog.Dialog>
  if @sharing is some(shared) { <Share shared={shared} on.close={@sharing = none}/> }
  if @draft is some(draft) {
    <Editor draft={draft} on.save={pick_saved(value)} on.cancel={@draft = none}/>
  }
}
