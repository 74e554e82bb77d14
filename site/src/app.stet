import ./afterward/afterward { Afterward }
import ./controls { Controls }
import ./rules/cup { Cup, FairCup }
import ./game
import ./guide { Guide }
import ./keys
import ./new_race { NewRace }
import ./overview { Overview }
import ./preferences
import ./scene/scene { Scene }

with Cup = FairCup {}

view Page() {
  var is_setting_up = false

  <main on.keydown={keys.press(event)}>
    <header class="masthead">
      <h1>"Long Fence Hops"</h1>
      <label>
        <input
          type="checkbox"
          role="switch"
          checked={preferences.shows_odds}
          on.change={preferences.toggle_odds()}
        />
        "Show the odds"
      </label>
      <button on.click={@is_setting_up = true}>"New race"</button>
    </header>
    <div class="board">
      <Overview race={game.now}/>
      <Scene race={game.now} motion={game.acting}/>
      <Controls/>
    </div>
    if game.now.winner() is not none { <Afterward/> } else { <Guide/> }
    if @is_setting_up { <NewRace on.close={@is_setting_up = false}/> }
  </main>
}
