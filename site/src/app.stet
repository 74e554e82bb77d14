import ./afterward/afterward { Afterward }
import ./controls { Controls }
import ./game
import ./guide { Guide }
import ./keys
import ./masthead { Masthead }
import ./new_race { NewRace }
import ./overview { Overview }
import ./rules/cup { Cup, FairCup }
import ./scene/scene { Scene }

with Cup = FairCup {}

view Page() {
  var is_setting_up = false

  <main on.keydown={keys.press(event)}>
    <Masthead on.new_race={@is_setting_up = true}/>
    <div class="board">
      <Overview race={game.now}/>
      <Scene race={game.now} motion={game.acting}/>
      <Controls/>
    </div>
    if game.now.winner() is not none { <Afterward/> } else { <Guide/> }
    if @is_setting_up { <NewRace on.close={@is_setting_up = false}/> }
  </main>
}
