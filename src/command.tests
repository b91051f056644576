import ./grid { ball }

expect parse(:small, "  KICK\tC3 Ne ") == :kick(ball(2, 2, :ne))
expect parse(:large, "shoot l8 w") == :shoot(ball(11, 7, :w))
expect parse(:small, "Replay 012") == :replay(12)
expect parse(:small, "Follow 012") == :follow(12)

expect parse(:small, "shoot c3") fails Mistake {
  advice: "Give a square and a direction, as in: shoot c3 ne",
}

test "a square has to be on this level's playground" {
  square = each("i1", "a5", "a0", "a-1", "3c", "é1", "a99999999999999999999")
  expect parse(:small, "kick {square} n") fails Mistake { advice: "The squares go from a1 to h4." }
}

test "anything else is a mistake" {
  expect parse(
    :small,
    each("", "kick a1 up", "kick a1 n 5", "quit now", "check 1", "dance"),
  ) fails Mistake { .. }
}

test "a join is between two different edges of this playground" {
  expect parse(:small, "join red teal") == :join(0, Link { partner: 5, twist: :plain })
  expect parse(:large, "join navy blue mirrored") == :join(9, Link { partner: 1, twist: :mirrored })
  line = each(
    "join red red",
    "join red navy",
    "join red blue twisted",
    "join red",
    "unjoin",
    "unjoin plum",
  )
  expect parse(:small, line) fails Mistake { .. }
}

test "every square and direction is read by the letter and number on the map" {
  level = each(Level.all)
  directions = [
    ("n", 0, -1),
    ("ne", 1, -1),
    ("e", 1, 0),
    ("se", 1, 1),
    ("s", 0, 1),
    ("sw", -1, 1),
    ("w", -1, 0),
    ("nw", -1, -1),
  ]
  for column, letter in "abcdefghijkl".char_list()[..level.columns] {
    for row in 0..level.rows {
      for (word, east, south) in directions {
        typed = "{letter}{row + 1} {word}"
        :kick(kick) = parse(level, "kick {typed}") else panic("that's a kick")
        expect kick.square == Square { column, row } and names.kick(kick) == typed
        expect kick.heading.east == east and kick.heading.south == south
        expect parse(level, "plan {typed}") == :plan(kick)
        expect parse(level, "shoot {typed}") == :shoot(kick)
      }
    }
  }
}
