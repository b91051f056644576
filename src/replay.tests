import ./command
import ./grid { ball }
import ./samples { ann, ben, heard, kim, klein_bottle, tom, yard }

fn noted(lines: [Str]) -> Joins {
  var notes = Joins.empty(:small)
  for line in lines {
    :join(edge, link) = command.parse(:small, "join {line}") else panic("that's a join")
    notes.join(edge, link)
  }

  notes
}

fn replayed(kick: Ball, notes: [Str]) -> Replay { Replay(yard(), noted(notes), heard(kick)) }

fn clash_of(notes: [Str]) -> Verdict { :clashes(noted(notes).pairs()) }

test "by the right notes a kick fits, and rolls past defenders and the goal" {
  replay = replayed(ball(5, 1, :e), ["green teal mirrored"])
  expect replay.verdict == :fits and replay.passed == [ben, kim]
  expect replay.finish == :stopped(Square { column: 6, row: 2 })
}

test "a kick is open at an edge with no note, and has the rest of its children to pass" {
  replay = replayed(ball(5, 1, :e), [])
  expect replay.passed == [ben] and replay.finish == :unjoined(2, 7)
  expect replay.verdict == :open(2, [kim])
}

test "a kick that stops just before an edge needs no note on it" {
  expect replayed(ball(0, 2, :s), ["pink green"]).finish == :stopped(Square { column: 0, row: 0 })
  expect replayed(ball(0, 3, :s), ["pink green"]).finish == :unjoined(5, 1)
}

test "a clash leaves out the notes after the first child out of turn" {
  replay = replayed(ball(7, 1, :e), ["green pink", "red gold mirrored"])
  expect replay.passed == [ann, ben] and replay.verdict == clash_of(["green pink"])
}

test "a clash includes the note that lands the ball on a child out of turn" {
  playground = Playground {
    ..yard(),
    children: [Child { ..ann, square: Square { column: 0, row: 1 } }],
  }

  report = playground.practice(klein_bottle(), ball(7, 1, :e)) else panic("the joins are complete")
  expect Replay(playground, noted(["green teal"]), report).verdict == clash_of(["green teal"])
}

test "a child beyond those that were heard is out of turn, even before an edge with no note" {
  replay = replayed(ball(0, 0, :n), ["red blue mirrored"])
  expect heard(ball(0, 0, :n)).passed == [] and replay.passed == [tom]
  expect replay.finish is :unjoined(_, _) and replay.verdict == clash_of(["red blue mirrored"])
}

test "with no child out of turn, a wrong stop blames each note that the ball went through" {
  replay = replayed(ball(0, 3, :s), ["gold pink", "red blue", "green teal"])
  expect replay.passed == [] and replay.verdict == clash_of(["red blue", "gold pink"])
}

test "a kick that stops in the right place still clashes if it misses a child" {
  report = Report { ..heard(ball(5, 1, :e)), passed: [ben, kim, ann] }
  expect Replay(yard(), klein_bottle(), report).verdict == clash_of(["green teal mirrored"])
}
