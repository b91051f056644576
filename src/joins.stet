// How edges are paired up, and how a ball rolls through them. The same type holds a field's secret
// joins and the player's notes, which may leave edges out.
import ./grid { Ball, Edge, Exit, Level, edge_length, max_edges }

// Through a plain join, what was on the ball's left stays on its left. A mirrored join swaps left
// and right.
pub type Twist = plain | mirrored

pub data Link { partner: Edge, twist: Twist }

pub type Joins { pub readonly level: Level, pub readonly links: [Link?; max_edges] }
  // A joined edge has one partner, which is another edge of this playground and is joined back to
  // it with the same twist.
  claim every edge in 0..max_edges {
    if @links[edge] is some(link) {
      link.partner != edge
        and link.partner < @level.edge_count()
        and @links[link.partner] == Link { partner: edge, twist: link.twist }
    }
  }

pub fn Joins.empty(level: Level) -> Joins {
  claim result.level == level and every edge in 0..max_edges { result.links[edge] is none }

  Joins { level, links: [none; max_edges] }
}

pub fn Joins.is_complete(self) -> Bool {
  claim result == every edge in 0..@level.edge_count() { @links[edge] is not none }

  @links[..@level.edge_count()].all(link => link is not none)
}

// Lists each join once, by its lower edge.
pub fn Joins.pairs(self) -> List<(Edge, Link)> {
  claim every (edge, link) in result { @links[edge] == link and edge < link.partner }
  claim every edge in 0..max_edges {
    if @links[edge] is some(link) and edge < link.partner { result.has((edge, link)) }
  }

  claim every at in 1..result.size { result[at - 1].0 < result[at].0 }

  var pairs = List<(Edge, Link)>()
  for edge in 0..max_edges {
    if @links[edge] is some(link) and edge < link.partner { pairs.push((edge, link)) }
  }

  pairs
}

// Separates the edge from its partner, if it has one.
pub fn Joins.unjoin(edit self, edge: Edge) {
  claim @is_after_unjoining(old self, edge)

  link = @links[edge] else return
  @links[edge] = none
  @links[link.partner] = none
}

// The edge's join is dropped, and the rest are kept.
pub spec fn Joins.is_after_unjoining(self, earlier: Joins, edge: Edge) -> Bool {
  @level == earlier.level and every other in 0..max_edges {
    @links[other] == if earlier.involves(other, edge) { none } else { earlier.links[other] }
  }
}

// Joins two edges, and leaves any earlier partners of theirs unjoined.
pub fn Joins.join(edit self, edge: Edge, link: Link) {
  require edge != link.partner, edge < @level.edge_count(), link.partner < @level.edge_count()

  claim @is_after_joining(old self, edge, link)

  @unjoin(edge)
  @unjoin(link.partner)
  @links[edge] = link
  @links[link.partner] = Link { partner: edge, twist: link.twist }
}

// The join is made, the earlier ones on its two edges are dropped, and the rest are kept.
pub spec fn Joins.is_after_joining(self, earlier: Joins, edge: Edge, link: Link) -> Bool {
  @level == earlier.level and @links[edge] == link and every other in 0..max_edges {
    if other != edge and other != link.partner {
      is_dropped = earlier.involves(other, edge) or earlier.involves(other, link.partner)
      @links[other] == if is_dropped { none } else { earlier.links[other] }
    }
  }
}

// `other` is this edge, or is joined to it.
pub spec fn Joins.involves(self, other: Edge, edge: Edge) -> Bool {
  other == edge or (@links[other] is some(link) and link.partner == edge)
}

// Returns the exit that leads back to where the ball came from.
fn way_back(exit: Exit, link: Link) -> Exit {
  lane = exit.lane + exit.slant
  match link.twist {
    // Two edges that face each other count their lanes in opposite directions.
    :plain => Exit { edge: link.partner, lane: edge_length - 1 - lane, slant: exit.slant }
    :mirrored => Exit { edge: link.partner, lane, slant: -exit.slant }
  }
}

// Rolls the ball one square. Returns none if it meets an edge that isn't joined.
pub fn Joins.step(self, ball: Ball) -> Ball? {
  require @level.has(ball.square)

  // The ball never goes out.
  claim never panics
  claim if result is some(next) { @level.has(next.square) }
  claim if @is_complete() { result is not none }

  match @level.ahead(ball) {
    :square(square) => Ball { square, heading: ball.heading }
    :post => ball.reversed()
    :edge(exit) => @level.ball_at(way_back(exit, try @links[exit.edge])).reversed()
  }
}

// Returns the ball as it was kicked, and then after each step of a practice kick. The path ends
// early at an edge that isn't joined.
pub fn Joins.practice_path(self, kick: Ball) -> List<Ball> {
  require @level.has(kick.square)

  claim 1 <= result.size <= @level.roll + 1
  claim every steps, ball in result { @after(kick, steps) == ball }
  claim result.size == @level.roll + 1 or @after(kick, result.size) is none

  var path: List<Ball> = [kick], ball = kick
  for steps in 0..@level.roll {
    invariant path.size == steps + 1 and path[steps] == ball

    ball = @step(ball) else break
    path.push(ball)
  }

  path
}

// Returns the ball after the last step of a practice kick.
pub fn Joins.practice_end(self, kick: Ball) -> Ball {
  require @is_complete(), @level.has(kick.square)

  claim @after(kick, @level.roll) == result

  @practice_path(kick)[@level.roll]
}

// One step through a join. The ball goes out by `edge`, and comes in by its partner as `path[at]`.
pub data Crossing { edge: Edge, link: Link, at: Int }

// Lists the joins that a path went through, in order.
pub fn Joins.crossings(self, path: [Ball]) -> List<Crossing> {
  require every ball in path { @level.has(ball.square) }

  claim every crossing in result { @links[crossing.edge] == crossing.link }
  claim every at in 0..path.size - 1 {
    if @level.ahead(path[at]) is :edge(exit) {
      any crossing in result { crossing.edge == exit.edge }
    }
  }

  var crossings = List<Crossing>()
  for at in 1..path.size {
    :edge(exit) = @level.ahead(path[at - 1]) else continue
    link = @links[exit.edge] else panic("the ball went through this edge")
    crossings.push(Crossing { edge: exit.edge, link, at })
  }

  crossings
}

// Where a ball is after this many steps.
pub spec fn Joins.after(self, ball: Ball, steps: Int) -> Ball? {
  claim if result is some(end) { @level.has(end.square) }

  if not @level.has(ball.square) { return none }
  if steps <= 0 { return ball }
  @step(try @after(ball, steps - 1))
}

proof fn step_retraces(joins: Joins, start: Ball) {
  require joins.level.has(start.square)

  claim if joins.step(start) is some(end) { joins.step(end.reversed()) == start.reversed() }
}

// A kick of any length, retraced backward, returns to its start.
pub proof fn kick_retraces(joins: Joins, start: Ball, steps: Int) {
  claim if joins.after(start, steps) is some(end) {
    joins.after(end.reversed(), steps) == start.reversed()
  }

  if steps > 0
      and joins.after(start, steps - 1) is some(before)
      and joins.step(before) is some(end) {
    kick_retraces(joins, start, steps - 1)
    step_retraces(joins, before)
    first_step(joins, end.reversed(), before.reversed(), steps - 1)
  }
}

// So a ball that's somewhere for the second time has been back at its start.
pub proof fn paths_never_merge(joins: Joins, start: Ball, earlier: Int, later: Int) {
  require 0 <= earlier <= later

  claim if joins.after(start, earlier) is some(ball) and joins.after(start, later) == ball {
    joins.after(start, later - earlier) == start
  }

  if earlier > 0
      and joins.after(start, earlier - 1) is some(first)
      and joins.after(start, later - 1) is some(second) {
    paths_never_merge(joins, start, earlier - 1, later - 1)

    // Both steps retrace from the same ball, so they began at the same one.
    step_retraces(joins, first)
    step_retraces(joins, second)
  }
}

// A ball that has met an edge that isn't joined goes no further.
pub proof fn stays_stuck(joins: Joins, start: Ball, earlier: Int, later: Int) {
  require 0 <= earlier <= later

  claim if joins.after(start, earlier) is none { joins.after(start, later) is none }

  if earlier < later { stays_stuck(joins, start, earlier, later - 1) }
}

proof fn first_step(joins: Joins, start: Ball, next: Ball, steps: Int) {
  require steps >= 0, joins.level.has(start.square), joins.step(start) == next

  claim joins.after(start, steps + 1) == joins.after(next, steps)

  if steps > 0 { first_step(joins, start, next, steps - 1) }
}
