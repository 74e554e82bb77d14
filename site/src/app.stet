import widgets/dialog
import ./afterward/afterward { Afterward }
import ./controls { Controls }
import ./fences/editor { Editor }
import ./fences/kept
import ./fences/sharing { OpenedLink }
import ./game
import ./guide { Guide }
import ./keys
import ./logbook
import ./masthead { Masthead }
import ./new_race { NewRace }
import ./overview { Overview }
import ./rivals
import ./rules/cup { Cup, FairCup }
import ./rules/history { History }
import ./saved { SavedRace }
import ./scene/scene { Scene }
import ./stage

with Cup = FairCup {}

// No handler or task can go around the claims in game.stet and rivals.stet, to look at dice or to
// make a move.
claim never uses Cup except [game.roll_for_person, rivals.move_for_rival]
claim never uses logbook.enter except [game.choose, rivals.move_for_rival]
claim never uses rivals.move_for_rival except [rivals.rival_plays]
claim never uses logbook.begin except [game.start]
claim never uses logbook.load except [game.follow_other_tab]

// Apart from replaying a save, the logbook has one way to begin a race and one to add to it.
claim never uses History.new except [logbook.begin, SavedRace.replay]
claim never uses History.play except [logbook.enter, SavedRace.replay]

// Only the controls make a person's choice, or start a new race.
claim never uses game.choose except [Controls, keys.press]
claim never uses game.start except [Controls, NewRace]

// Only a move is acted out, and only a new race or another tab's save cuts that short.
claim never uses stage.act_out except [game.perform, stage.clear]
claim never uses stage.clear except [game.start, game.follow_other_tab]

// A kept fence is only deleted after a yes, and only the editor saves one.
claim before kept.delete(_) { dialog.confirm returned true }
claim never uses kept.save except [Editor]

view Page() {
  // While New race is open, this names the fence that it opened on.
  var setting_up: Text? = none

  <main on.keydown={keys.press(event)}>
    <Masthead on.new_race={@setting_up = logbook.setup.course.title()}/>
    <OpenedLink on.save={@setting_up = value}/>
    <div class="board">
      <Overview race={stage.race}/>
      <Scene race={stage.race} motion={stage.motion}/>
      <Controls/>
    </div>
    if stage.race.winner() is not none { <Afterward key={stage.times_cleared}/> } else { <Guide/> }
    if @setting_up is some(name) {
      <NewRace fence_name={name} on.close={@setting_up = none}/>
    }
    <dialog.ConfirmDialog/>
  </main>
}
