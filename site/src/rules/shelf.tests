import ../helpers { broken_fences, saved_fence }

fn bare(length: Int) -> Fence { Fence(".".repeat(length)) }

fn named(name: Text) -> Design { Design { name, fence: bare(20) } }

fn shelf_of(names: [Text]) -> Shelf {
  var shelf = Shelf.read("[]")
  for name in names { shelf.keep(name, bare(20), none) }

  shelf
}

fn names_on(shelf: Shelf) -> List<Text> { shelf.designs.map(kept => kept.name) }

test "a name is trimmed, and differs from every other listed one in more than case" {
  var shelf = shelf_of([" Creek\u{a0}", "Étang"])
  taken = each(" creek ", "RABBIT FENCE", "éTANG", "E\u{301}tang")
  expect shelf.keep(taken, bare(20), none) fails :name_taken
  expect shelf.keep("creek", bare(20), named("Étang")) fails :name_taken
  expect shelf.keep("  ", bare(20), none) fails :bad_name
  expect shelf.keep("Short", bare(19), none) fails :bad_layout
  expect names_on(shelf) == ["Creek", "Étang"]
}

test "a thirteenth is refused, but one of twelve can be changed in its place" {
  var shelf = shelf_of(List.filled_by(12, at => "Fence {at}"))
  expect shelf.keep("One more", bare(20), none) fails :full
  expect shelf.keep("One more", bare(20), named("Deleted elsewhere")) fails :full

  name = each("Fence 4", "FENCE 4", "Renamed")
  shelf.keep(name, bare(30), named("Fence 4"))
  expect shelf.designs.size == 12 and shelf.designs[4] == Design { name, fence: bare(30) }
  expect Shelf.read(shelf.text()) == shelf
}

test "a saved fence that breaks a rule is left out, and the others stay" {
  sketch = ".".repeat(20)
  for broken in broken_fences() + [saved_fence("FIRST", sketch)] {
    text = "[{saved_fence("First", sketch)},{broken},{saved_fence("Last", sketch)}]"
    expect names_on(Shelf.read(text)) == ["First", "Last"]
  }

  expect Shelf.read("nonsense").designs.is_empty()
}

test "of thirteen saved fences, the newest is left out" {
  names = List.filled_by(13, at => "Fence {at}")
  text = "[{names.map(name => saved_fence(name, ".".repeat(20))).join(",")}]"
  expect names_on(Shelf.read(text)) == names[..12]
}
