test "a name of spaces from any keyboard gets the usual one" {
  space = each(" ", "\u{a0}", "\u{3000}")
  lineup = Setup { opponent: :friend, red_name: space, blue_name: "{space}Ada{space}" }
  expect lineup.name_of(:red) == "Rusty" and lineup.name_of(:blue) == "Ada"
}
