expect Level.all.map(level => level.edge_count()) == [6, 8, 10]

test "a ball in the open rolls to the next square" {
  expect Level.small.ahead(ball(2, 2, :ne)) == :square(Square { column: 3, row: 1 })
}

test "edges and lanes count clockwise from the top left" {
  expect Level.small.ahead(ball(5, 0, :n)) == :edge(Exit { edge: 1, lane: 1, slant: 0 })
  expect Level.small.ahead(ball(7, 0, :se)) == :edge(Exit { edge: 2, lane: 0, slant: 1 })
  expect Level.small.ahead(ball(5, 3, :sw)) == :edge(Exit { edge: 3, lane: 2, slant: 1 })
  expect Level.small.ahead(ball(0, 0, :sw)) == :edge(Exit { edge: 5, lane: 3, slant: -1 })
}

test "there's a post at each corner, and between two edges" {
  expect Level.small.ahead(ball(0, 0, :nw)) == :post
  expect Level.small.ahead(ball(7, 3, :se)) == :post
  expect Level.small.ahead(ball(3, 0, :ne)) == :post
  expect Level.small.ahead(ball(4, 0, :nw)) == :post
}
