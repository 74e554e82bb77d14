// The fences that someone has kept, oldest first. Another tab may change a fence or give its name
// to another, so the one to replace or remove is known by its name and its layout together.
import json
import unicode
import ./design { Design, fits_as_name, is_allowed, is_same_name, is_standard_name }
import ./fence { Fence }

pub const most_kept = 12

pub type Refusal = bad_layout | bad_name | name_taken | full | not_stored | changed_elsewhere

pub type Shelf { pub readonly designs: List<Design> }
  claim @designs.size <= 12
  claim every later in 0..@designs.size {
    every earlier in 0..later {
      not is_same_name(@designs[earlier].name, @designs[later].name)
    }
  }

// The fence takes the place of `replacing`. If that isn't here, it goes last.
pub fn Shelf.keep(edit self, typed_name: Str, fence: Fence, replacing: Design?) {
  spec trimmed = unicode.trim(typed_name)
  spec was = old @designs
  spec is_edit = any kept in was { replacing == kept }
  spec is_free = not is_standard_name(trimmed)
    and every kept in was { replacing == kept or not is_same_name(kept.name, trimmed) }

  claim succeeds
    == (is_allowed(fence) and fits_as_name(trimmed) and is_free and (is_edit or was.size < 12))
  claim if fails { identical(self, old self) }
  claim if succeeds {
    at = was.find_where(kept => replacing == kept) else was.size
    @designs.size == max(was.size, at + 1)
      and @designs[at].name == trimmed
      and @designs[at].fence == fence
  }

  // No other fence is lost, changed or moved.
  claim every at, kept in was { replacing == kept or @designs.get(at) == kept }

  name = unicode.trim(typed_name)
  place = @designs.find_where(kept => replacing == kept)
  if not is_allowed(fence) { fail Refusal.bad_layout }
  if place is none and @designs.size == most_kept { fail Refusal.full }
  if not fits_as_name(name) { fail Refusal.bad_name }
  if is_standard_name(name)
      or @designs.any(kept => replacing != kept and is_same_name(kept.name, name)) {
    fail Refusal.name_taken
  }

  built = Design { name, fence }
  if place is some(at) { @designs[at] = built } else { @designs.push(built) }
}

pub fn Shelf.remove(edit self, unwanted: Design) {
  claim succeeds == (old @designs).has(unwanted)
  claim @designs == (old @designs).filter(kept => kept != unwanted)

  if not @designs.has(unwanted) { fail Refusal.changed_elsewhere }
  @designs.retain(kept => kept != unwanted)
}

pub fn Shelf.text(self) -> Text { json.encode(@designs) }

// Each fence is read by itself, so that one that breaks the rules doesn't take the others with it.
pub fn Shelf.read(text: Str) -> Shelf {
  var shelf = Shelf { designs: [] }
  entries = json.try_decode<List<json.RawJson>>(text) else return shelf
  for entry in entries {
    found = json.try_decode<Design>(entry.text()) else continue
    shelf.keep(found.name, found.fence, none) catch _ { continue }
  }

  shelf
}
