import widgets/dialog
import ./afterward/afterward { Afterward }
import ./controls { Controls }
import ./game
import ./guide { Guide }
import ./keys
import ./logbook
import ./masthead { Masthead }
import ./new_race { NewRace }
import ./overview { Overview }
import ./rules/cup { Cup, FairCup }
import ./rules/history { History }
import ./saved { SavedRace }
import ./scene/scene { Scene }

with Cup = FairCup {}

// No handler or task can go around the claims in game.stet, to look at dice or to make a move.
claim never uses Cup except [game.roll_for_person, game.move_for_rival]
claim never uses logbook.enter except [game.choose, game.move_for_rival]
claim never uses game.move_for_rival except [game.rival_plays]
claim never uses logbook.begin except [game.start]
claim never uses logbook.load except [game.follow_other_tab]

// Apart from replaying a save, the logbook has one way to begin a race and one to add to it.
claim never uses History.new except [logbook.begin, SavedRace.replay]
claim never uses History.play except [logbook.enter, SavedRace.replay]

// Only the controls make a person's choice, or start a new race.
claim never uses game.choose except [Controls, keys.press]
claim never uses game.start except [Controls, NewRace]

view Page() {
  var is_setting_up = false

  <main on.keydown={keys.press(event)}>
    <Masthead on.new_race={@is_setting_up = true}/>
    <div class="board">
      <Overview race={game.now}/>
      <Scene race={game.now} motion={game.acting}/>
      <Controls/>
    </div>
    if game.now.winner() is not none { <Afterward key={game.races_shown}/> } else { <Guide/> }
    if @is_setting_up { <NewRace on.close={@is_setting_up = false}/> }
    <dialog.ConfirmDialog/>
  </main>
}
