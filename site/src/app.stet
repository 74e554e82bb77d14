import ./rules/course { Course }
import ./rules/race { Race }
import ./scene/scene { Scene }

view Page() {
  <main>
    <header class="masthead"><h1>"Long Fence Hops"</h1></header>
    <div class="board"><Scene race={Race(Course.rabbit.fence(), :red)}/></div>
  </main>
}
