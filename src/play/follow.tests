// Tests `follow`, by examples and then against a model.
import ../deduction
import ../field { Field }
import ../game { Game, field_of, reports_of, sample_game, say }
import ../grid { Ball, Heading, Level, Square, ball }
import ../joins { Joins, Link }
import ../names
import ../playground { Playground }
import ../samples { AnyKick, klein_bottle, yard }
import ./models { expected_roll }

test "following a kick is the same as typing the next one, whatever was noted" {
  var game = sample_game()
  _ = say(edit game, "kick f2 e")
  _ = say(edit game, each("map", "join green teal mirrored", "join green red"))
  var typist = copy game
  expect say(edit game, "follow 1") == "Kick 2, g3 e: passes Ann, TOM, Ben, and stops at h2."
  _ = say(edit typist, "kick g3 e")
  for (number, kick) in [(2, "h2 e"), (1, "g3 e")] {
    expect say(edit game, "follow {number}") == say(edit typist, "kick {kick}")
  }

  expect game == typist
}

test "only a kick that was taken can be followed" {
  var game = sample_game()
  _ = say(edit game, "kick f2 e")
  before = copy game
  rest = each("", "0", "2", "-1", "+1", "one", "1 1", "9223372036854775807", "99999999999999999999")
  expect say(edit game, "follow {rest}")
    == "Give the number of a kick that you've taken, as in: follow 1"
  expect game == before
}

test "following never gives away a direction that the kicks haven't shown" {
  // With these joins, the ball gets to b3 from below, and not from the left.
  var joins = klein_bottle()
  joins.join(2, Link { partner: 4, twist: :plain })
  joins.join(0, Link { partner: 5, twist: :plain })
  playground = Playground { ..yard(), goal: Square { column: 1, row: 2 } }
  (secret, kick) = each((klein_bottle(), "b3 e"), (joins, "b3 n"))
  var game = Game.new(Field.of(playground, secret, ball(1, 3, :n)) else panic("that shot scores"))
  expect say(edit game, "kick a2 e") == "Kick 1, a2 e: passes Ann, TOM, Ben, and stops at b3."

  // Even the right notes don't settle it, but another kick does.
  for (edge, link) in secret.pairs() { _ = game.play(:join(edge, link)) }
  before = copy game
  expect say(edit game, "follow 1") == """
    Your kicks don't show yet which way kick 1 was rolling when it stopped at b3.
    Noting joins won't settle it. Take a different kick, and then try: follow 1
    """
  expect game == before

  _ = say(edit game, "kick f2 e")
  expect say(edit game, "follow 1").starts_with("Kick 3, {kick}: ")
}

// A model of where a practice kick leaves the ball, which takes one step at a time.
fn expected_end(joins: Joins, kick: Ball) -> Ball {
  var ball = kick
  for _ in 0..expected_roll(joins.level) {
    ball = joins.step(ball) else panic("the joins are complete")
  }

  ball
}

// Follows a kick, and expects what typing the next one would do. But if some joins that fit the
// reports would have left the ball rolling another way, it expects a refusal, and returns false.
fn follows_like_model(edit game: Game, number: Int) -> Bool {
  kick = reports_of(game)[number - 1].kick
  end = expected_end(field_of(game).secrets().joins, kick)
  is_shown = deduction.candidates(field_of(game).playground, reports_of(game))
    .all(joins => expected_end(joins, kick) == end)

  var typist = copy game
  expected = if is_shown {
    say(edit typist, "kick {names.kick(end)}")
  } else {
    stop = names.square(end.square)
    """
      Your kicks don't show yet which way kick {number} was rolling when it stopped at {stop}.
      Noting joins won't settle it. Take a different kick, and then try: follow {number}
      """
  }

  expect say(edit game, "follow {number}") == expected and game == typist
  is_shown
}

// Whether there's a practice kick after which this one can be followed.
fn can_settle(refused: Game, number: Int) -> Bool {
  for square in field_of(refused).playground.level.squares() {
    for heading in Heading.all {
      var game = copy refused
      _ = game.play(:kick(Ball { square, heading }))
      if follows_like_model(edit game, number) { return true }
    }
  }

  false
}

test "every first kick on a small field is followed, at once or after one different kick" {
  fresh = Game.new(Field.deal(:small, 1))
  var refused = 0
  for square in Level.small.squares() {
    for heading in Heading.all {
      var game = copy fresh
      _ = game.play(:kick(Ball { square, heading }))
      if follows_like_model(edit game, 1) { continue }
      refused += 1
      expect can_settle(game, 1)
    }
  }

  expect refused == 13
}

type Move = kick(AnyKick) | follow(u8) | join(u8, u8)
type Moves = List<Move> where it.size <= 6

test "following agrees with a model, whatever came before" (
  level: Level,
  number: u64,
  moves: Moves,
) {
  set_time_limit(120s)
  var game = Game.new(Field.deal(level, number))
  for move in moves {
    match move {
      :kick(kick) => _ = game.play(:kick(kick.on(level)))
      :follow(at) if not reports_of(game).is_empty() =>
        _ = follows_like_model(edit game, Int(at) % reports_of(game).size + 1)
      :follow(_) => expect say(edit game, "follow 1")
        == "Give the number of a kick that you've taken, as in: follow 1"
      :join(first, second) =>
        _ = say(edit game, "join {names.edge(first % 6)} {names.edge(second % 6)}")
    }
  }
}
