import ./afterward/afterward { Afterward }
import ./controls { Controls }
import ./rules/cup { Cup, FairCup }
import ./game
import ./new_race { NewRace }
import ./overview { Overview }
import ./scene/scene { Scene }

with Cup = FairCup {}

view Page() {
  var is_setting_up = false

  <main>
    <header class="masthead">
      <h1>"Long Fence Hops"</h1>
      <button on.click={@is_setting_up = true}>"New race"</button>
    </header>
    <div class="board">
      <Overview race={game.now}/>
      <Scene race={game.now} motion={game.acting}/>
      <Controls/>
    </div>
    if game.now.winner() is not none { <Afterward/> }
    if @is_setting_up { <NewRace on.close={@is_setting_up = false}/> }
  </main>
}
