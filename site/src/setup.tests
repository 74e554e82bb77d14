test "a name of spaces from any keyboard gets the usual one" {
  space = each(" ", "\u{a0}", "\u{3000}")
  setup = Setup { opponent: :friend, red_name: space, blue_name: "{space}Ada{space}" }
  expect setup.name_of(:red) == "Rusty" and setup.name_of(:blue) == "Ada"
}
