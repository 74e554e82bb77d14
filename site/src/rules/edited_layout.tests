import ../helpers { creek }

fn type_each(edit layout: EditedLayout, texts: [Str]) {
  for typed in texts { layout.type_length(typed) }
}

test "a refused length shows the last one that wasn't just on the way to it" {
  var layout = EditedLayout(creek().fence)
  type_each(edit layout, ["3", "30", "2", "25", "250", "2500"])
  expect layout.length() is none and layout.showing().finish() == 30
  type_each(edit layout, ["250", "25", "2"])
  expect layout.length() is none and layout.showing().finish() == 25
}

test "a switch or a new layout settles the length that's showing" {
  var layout = EditedLayout(creek().fence)
  type_each(edit layout, ["2", "25"])
  if each(true, false) { layout.switch(1) } else { layout.replace_with(Fence(".".repeat(25))) }
  layout.type_length("250")
  expect layout.showing().finish() == 25
}

test "a new layout leaves the typed length as it is, and no ditch hidden" {
  var layout = EditedLayout(Fence(".~".repeat(20)))
  layout.type_length(" 020")
  layout.replace_with(creek().fence)
  expect layout.typed_length == " 020" and layout.showing() == creek().fence
  layout.type_length("40")
  expect layout.showing() == creek().fence.with_finish(40)
}
