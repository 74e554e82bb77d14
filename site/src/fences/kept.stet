// The kept fences, as the browser has them for every tab.
import storage
import ../rules/course { Course }
import ../rules/design { Design }
import ../rules/fence { Fence }
import ../rules/shelf { Refusal, Shelf }

// This isn't a `storage.slot`, which would go on listing a fence that the browser couldn't save.
const key = "fences"

var own = stored()
live other_tabs = storage.watch(key, on.outside_change: catch_up())

pub live listed = course.standard + @own.designs.map(built => Course.own(built))

pub fn save(name: Str, fence: Fence, replacing: Design?) {
  claim before store(changed) {
    last stored returned was and loses_only(replacing, was, changed)
  }

  var changed = stored()
  changed.keep(name, fence, replacing)
  store(changed)
}

pub fn delete(unwanted: Design) {
  claim before store(changed) {
    last stored returned was and loses_only(unwanted, was, changed)
  }

  var changed = stored()
  changed.remove(unwanted)
  store(changed)
}

// Every other fence is still there, with its name and its layout.
spec fn loses_only(opened: Design?, was: Shelf, now: Shelf) -> Bool {
  every built in was.designs { opened == built or now.designs.has(built) }
}

fn store(changed: Shelf) {
  if not Storage.set(:local, key, changed.text()) { fail Refusal.not_stored }
  @own = changed
}

fn stored() -> Shelf { Shelf.read(Storage.get(:local, key) else "[]") }

fn catch_up() { @own = stored() }

// A browser may freeze a hidden tab, which then doesn't hear what the others save.
task catch_up_on_waking {
  loop {
    await Window.wait_for(["visibilitychange"])
    catch_up()
  }
}
