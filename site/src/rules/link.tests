import ../helpers { creek }
import ./course { Course }

test "a link has the length, each ditch in order, and the name" {
  expect query_of(creek()) == "fence=20,3-7,10-13,15-19&name=Creek"
  expect query_of(Design { name: "Bare", fence: Fence(".".repeat(100)) }) == "fence=100&name=Bare"
  expect query_of(Design { name: "Mum & Dad's #1", fence: Course.paddock.fence().with_finish(28) })
    == "fence=28,3,6,8-10,12-15,17-18,20,23,26-27&name=Mum+%26+Dad%27s+%231"
}

test "a layout that breaks the rules is refused" {
  layout = each("20,3-8", "19", "101", "20,0", "20,20", "20,18-20", "20,3-5,6-8", "-20")
  expect read("fence={layout}&name=Creek") == :refused
}

test "a garbled layout is refused" {
  layout = each(
    "twenty",
    "",
    "20,7-3",
    "20,",
    ",20",
    "20,,3",
    "20,3-",
    "20,-3",
    "20,3-4-5",
    "20,9,3",
    "20,3,3",
    "20,3-4,5",
    "20,3-3",
    "20.0",
    "020",
    "20,%2B3",
    "20,3-9223372036854775807",
    "99999999999999999999",
  )
  expect read("fence={layout}") == :refused
}

test "a link still works with no name, escaped commas or other parameters" {
  expect read("from=chat&fence=20%2C3-7%2C10-13%2C15-19") == :offers("", creek().fence)
  expect read("") == :no_fence and read("name=Creek") == :no_fence
}
