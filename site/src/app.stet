import ./controls { Controls }
import ./cup { Cup, FairCup }
import ./game
import ./overview { Overview }
import ./scene/scene { Scene }

with Cup = FairCup {}

view Page() {
  <main>
    <header class="masthead"><h1>"Long Fence Hops"</h1></header>
    <div class="board">
      <Overview race={game.now}/>
      <Scene race={game.now} motion={game.acting}/>
      <Controls/>
    </div>
  </main>
}
