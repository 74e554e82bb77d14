import ./fence { Fence }

test "legal moves are recorded in order, and the others leave no trace" {
  var history = History(Race(Fence("...~......"), :blue))
  moves: List<Move> = [:rest, :roll([1, 2, 3]), :roll([6, 6, 6]), :rest, :keep(1), :keep(0), :rest]
  for move in moves { history.play(move) }

  expect history.steps.map(step => step.move) == [:roll([1, 2, 3]), :keep(1), :rest]
  expect history.now.kangaroo(:blue).last_rest == 2 and history.now.turn == :red
}
