import ./grid { Ball, Heading, Level, Square, ball }
import ./samples { heard, klein_bottle, yard }

test "before any kick, every pairing and twist is a candidate, once" {
  (level, count) = each((Level.small, 15 * 8), (Level.medium, 105 * 16), (Level.large, 945 * 32))
  all = candidates(Playground { ..yard(), level }, [])
  expect all.size == count and Set.of(all).size == count
}

test "a kick over one edge shows that join, and no other" {
  report = yard().practice(klein_bottle(), ball(5, 1, :e)) else panic("the joins are complete")
  left = candidates(yard(), [report])
  expect left.has(klein_bottle())
  expect left.count(joins => joins.links[2] == Link { partner: 5, twist: :mirrored }) == 3 * 4
}

// So whatever the player has tried, some straight kick tells any two candidates apart.
test "where straight kicks stop is enough to tell all joins apart" {
  level = each(Level.all)
  playground = Playground { ..yard(), level, children: [] }
  var alike: List<List<Joins>> = [candidates(playground, [])]
  for square in level.squares() {
    for heading in [Heading.n, :e, :s, :w] {
      var groups = Map<(Int, Square?), List<Joins>>()
      for at, group in alike {
        for joins in group {
          stop = playground.practice(joins, Ball { square, heading })?.stop
          groups.get_or_insert((at, stop), []).push(joins)
        }
      }

      alike = groups.values().filter(group => group.size > 1)
    }
  }

  expect alike.size == 0
}

test "a kick's end has the direction that the ball came away in, after an edge or a post" {
  (kick, end) = each(
    (ball(5, 1, :e), ball(6, 2, :e)),
    (ball(1, 0, :n), ball(1, 3, :n)),
    (ball(0, 0, :nw), ball(0, 0, :se)),
  )
  expect known_end(yard(), [heard(kick)], heard(kick)) == end
}

// The ball gets to b3 either from the left or from below.
test "a kick's end isn't known while its direction is in doubt, but another kick can settle it" {
  report = heard(ball(0, 1, :e))
  unhelpful = heard(ball(5, 0, :n))
  helpful = heard(ball(5, 1, :e))
  expect known_end(yard(), [report], report) is none
  expect known_end(yard(), [report, unhelpful], report) is none
  expect known_end(yard(), [report, unhelpful, helpful], report) == ball(1, 2, :e)
  expect known_end(yard(), [helpful, report], report) == ball(1, 2, :e)
}
