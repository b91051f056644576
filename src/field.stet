// A playground with its secret joins. The joins are private to this module, and nothing edits them.
import random
import ./grid { Ball, Heading, Level }
import ./joins { Joins, Link, Twist }
import ./playground { Child, Name, Playground, Report, Shot }

const spot_count = 4

// Few of the 32 shots may score, so that guessing doesn't pay.
const max_scoring_shots = 2

// The shortest scoring shot goes through at most this many more edges than its level asks for, so
// that a person can follow it.
const max_extra_wraps = 2

// How many other sets of joins a scoring shot is tried under.
const bet_trials = 40

pub type Field { pub readonly playground: Playground, joins: Joins, solution: Ball }
  // Every edge has a partner.
  claim @joins.level == @playground.level and @joins.is_complete()
  // The player is allowed a shot that scores.
  claim @playground.spots.has(@solution.square) and @joins.level.has(@solution.square)
  claim @playground.shoot(@joins, @solution).ending is :goal

// Returns none unless the solution really is one.
pub fn Field.of(take playground: Playground, joins: Joins, solution: Ball) -> Field? {
  claim if result is some(field) {
    field.playground == playground and field.joins == joins and field.solution == solution
  }

  if joins.level != playground.level or not joins.is_complete() { return none }
  if not playground.spots.has(solution.square) or not joins.level.has(solution.square) {
    return none
  }

  if playground.shoot(joins, solution).ending is not :goal { return none }
  Field { playground, joins, solution }
}

// The same level and number always give the same field. Players pass those numbers on, so any
// change to what's drawn from `rng`, or to which fields are kept, breaks that rule.
pub fn Field.deal(level: Level, number: u64) -> Field uses nothing {
  claim result.playground.level == level
  claim is_fair(result.playground, result.joins, result.solution)

  var rng = random.stream(number, Int(level))
  loop {
    joins = random_joins(level, edit rng)
    playground = random_playground(level, edit rng)
    solution = good_puzzle_solution(playground, joins, edit rng) else continue
    return Field.of(playground, joins, solution) else panic("the solution was just seen to score")
  }
}

// No shot scores through fewer edges than the solution does, which is 2, 3 or 4 at the least, and
// the solution goes through a mirrored join.
spec fn is_fair(playground: Playground, joins: Joins, solution: Ball) -> Bool {
  if not joins.level.has(solution.square) { return false }
  path = playground.shoot(joins, solution).path
  least = match playground.level {
    :small => 2
    :medium => 3
    :large => 4
  }

  edges_crossed(joins, path) >= least and crosses_a_mirror(joins, path) and every kick: Ball {
    if playground.spots.has(kick.square)
        and joins.level.has(kick.square)
        and playground.shoot(joins, kick) returns shot
        and shot.ending is :goal {
      edges_crossed(joins, shot.path) >= edges_crossed(joins, path)
    }
  }
}

spec fn edges_crossed(joins: Joins, path: [Ball]) -> Int {
  path[..path.size - 1].count(ball => joins.level.ahead(ball) is :edge(_))
}

spec fn crosses_a_mirror(joins: Joins, path: [Ball]) -> Bool {
  any ball in path[..path.size - 1] {
    joins.level.ahead(ball) is :edge(exit)
      and joins.links[exit.edge] is some(link)
      and link.twist is :mirrored
  }
}

fn random_joins(level: Level, edit rng: random.Rng) -> Joins {
  claim result.level == level

  var edges = List.filled_by(level.edge_count(), edge => edge), joins = Joins.empty(level)
  rng.shuffle(edit edges)
  for pair in edges.chunks(2) {
    joins.join(pair[0], Link { partner: pair[1], twist: Twist.all[rng.below(2)] })
  }

  joins
}

fn random_playground(level: Level, edit rng: random.Rng) -> Playground {
  claim result.level == level

  var squares = level.squares()
  rng.shuffle(edit squares)
  names = rng.sample(Name.all, level.children)
  children = List.filled_by(level.children, at => {
    Child {
      name: names[at],
      square: squares[1 + spot_count + at],
      is_defender: at < level.defenders,
    }
  })

  spots = squares[1..1 + spot_count].sorted_by(square => (square.column, square.row))
  Playground { level, goal: squares[0], spots, children }
}

// Returns the shortest scoring shot, or none if there isn't one or the field would be dull.
fn good_puzzle_solution(playground: Playground, joins: Joins, edit rng: random.Rng) -> Ball? {
  require joins.level == playground.level

  claim if result is some(solution) { is_fair(playground, joins, solution) }

  level = playground.level
  scoring = scoring_shots(playground, joins)
  shortest = try scoring.min_by(shot => shot.wraps(level))
  if not (level.wraps <= shortest.wraps(level) <= level.wraps + max_extra_wraps) { return none }
  if scoring.size > max_scoring_shots { return none }

  // The shot has to meet a twist, though it might score without it too.
  if not shortest.path[..shortest.path.size - 1].any(ball => meets_mirror(joins, ball)) {
    return none
  }

  // The defenders have to stop a shot that would score.
  if scoring_shots(Playground { ..playground, children: [] }, joins).size == scoring.size {
    return none
  }

  if scoring.any(shot => is_good_bet(playground, shot.path[0], edit rng)) { return none }

  prove playground.shoot(joins, shortest.path[0]) == shortest
  prove edges_crossed(joins, shortest.path) == shortest.wraps(level)
  prove crosses_a_mirror(joins, shortest.path)
  prove every shot in scoring {
    edges_crossed(joins, shot.path) >= edges_crossed(joins, shortest.path)
  }

  shortest.path[0]
}

// Some shots score under many joins, or even all, such as one whose lap would come back through the
// goal. Those need no probing. This only samples the joins, so a good bet can slip through.
fn is_good_bet(playground: Playground, kick: Ball, edit rng: random.Rng) -> Bool {
  var goals = 0
  for _ in 0..bet_trials {
    if playground.shoot(random_joins(playground.level, edit rng), kick).ending is :goal {
      goals += 1
    }
  }

  goals > bet_trials / 4
}

fn scoring_shots(playground: Playground, joins: Joins) -> List<Shot> {
  claim every shot in result {
    shot.path.size > 0
      and joins.level.has(shot.path[0].square)
      and playground.shoot(joins, shot.path[0]) == shot
  }

  claim every kick: Ball {
    if playground.spots.has(kick.square)
        and joins.level.has(kick.square)
        and playground.shoot(joins, kick) returns shot
        and shot.ending is :goal {
      result.has(shot)
    }
  }

  playground.shots().map(kick => playground.shoot(joins, kick)).filter(shot => shot.ending is :goal)
}

fn meets_mirror(joins: Joins, ball: Ball) -> Bool {
  joins.level.ahead(ball) is :edge(exit) and joins.links[exit.edge]?.twist == :mirrored
}

pub fn Field.practice(self, kick: Ball) -> Report {
  require @playground.level.has(kick.square)

  claim @playground.practice(@joins, kick) == result

  @playground.practice(@joins, kick) else panic("a field's joins are complete")
}

// The secrets, which are for the end of the game.
pub data Secrets { joins: Joins, solution: Ball }

pub fn Field.secrets(self) -> Secrets {
  // The joins that are revealed are the ones that the practice kicks went through.
  claim result.joins == @joins and result.solution == @solution

  Secrets { joins: @joins, solution: @solution }
}
