// How often going first wins on a fence. A worker does the sums, so that editing can go on.
import worker
import ../rules/chance { Chance }
import ../rules/fence { Fence }
import ../rules/odds
import ../words

// There's no chance if the worker couldn't be loaded.
data Answer { fence: Fence, chance: Chance? }

pub view FirstChance(fence: Fence) {
  var latest: Answer? = none

  task work_out {
    restart on fence

    asked = copy fence
    @latest = Answer { fence: asked, chance: await worker.run(() => odds.of_going_first(asked)) }
  }

  <p>
    if @latest is some(answer) and answer.fence == fence {
      match answer.chance {
        some(found) => "Going first wins {words.percent(found)}"
        none => "The chances couldn't be worked out."
      }
    } else {
      "Working out the chances…"
    }
  </p>
}
