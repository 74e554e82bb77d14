test "a fence has 20 to 100 posts" {
  length = each(19, 20, 100, 101)
  expect is_allowed(Fence(".".repeat(length))) == (length is 20 | 100)
}

test "a ditch is five posts wide at most, wherever it is" {
  width = each(5, 6)
  before = each(1, 7, 20 - width)
  sketch = ".".repeat(before) + "~".repeat(width) + ".".repeat(20 - before - width)
  expect is_allowed(Fence(sketch)) == (width == 5)
}

test "a name has 1 to 24 characters after trimming, however many bytes they take" {
  letter = each("a", "é", "🦘")
  expect fits_as_name(letter) and fits_as_name(" {letter.repeat(24)}\u{3000}")
  expect not fits_as_name(letter.repeat(25)) and not fits_as_name(" \u{a0}")
}
