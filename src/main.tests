// Tests the options, the input and the exit codes, by running the real main on a simulated machine.
// The whole games that use `session` are in play/, by command.
import server/scenarios { CommandResult, run_command }
import ./drawing
import ./samples { small_1_scoring_shot }

with scenarios

fn with_program(scene: fn()) { scenarios.run(main, autostart: false, scene) }

// Plays a whole run, and returns what it printed after the opening screen. Moves are separated by
// "; " or by a new line.
pub fn session(options: Str, moves: Str) -> Text {
  var printed = ""
  with_program(() => {
    result = run_command(options, input: moves.replace("; ", "\n") + "\n")
    expect result.exit_code == 0 and result.stderr == ""
    printed = result.stdout
  })

  (_, some(rest)) = printed.cut_text("{narration.legend}\n") else panic("it opens with a map")
  rest.strip_suffix("\n") else panic("it prints whole lines")
}

test "the options choose the field, and it opens with just the help and the map" {
  with_program(() => {
    (level, number) = each((Level.small, u64(1)), (Level.large, u64.max_value()))
    map = drawing.draw(Field.deal(level, number).playground, [])
    expect run_command("-l {level.name} -f {number}", input: "").stdout == """
      FOOTBALL WITHOUT EDGES: {level.name} field {number}

      {narration.help(level)}

      {map}
      {narration.legend}

      """
  })
}

test "a random field's number deals it again" {
  with_program(() => {
    first = run_command("", input: "quit\n").stdout
    number = first.lines()[0].strip_prefix("FOOTBALL WITHOUT EDGES: medium field ")
      else panic("the first line names the field")
    expect run_command("--level medium --field {number}", input: "quit\n").stdout == first
  })
}

test "a wrong option exits with 2" {
  with_program(() => {
    for options in ["--level huge", "--field -1", "--field x"] {
      expect run_command(options) is CommandResult { exit_code: 2, stdout: "", .. }
    }
  })
}

test "a wrong option is named, and no move is played" {
  with_program(() => {
    result = run_command("--level huge", input: "quit\n")
    expect result.exit_code == 2 and result.stdout == "" and result.stderr.contains("level")
  })
}

test "a game goes on past mistakes, and stops reading after the shot" {
  with_program(() => {
    result = run_command("-l small -f 1", input: "\ndance\r\nkick a1 e\nquit\nkick a2 e\n")
    expect result.exit_code == 0 and result.stderr == ""
    expect result.stdout.starts_with("FOOTBALL WITHOUT EDGES: small field 1\n")
    expect result.stdout.contains("Type help to see them all.\nKick 1, a1 e: ")
    expect result.stdout.contains("The joins were:") and not result.stdout.contains("Kick 2")
  })
}

test "each kind of mistyped line gets its own advice" {
  moves = """
    dance; kick c3; plan; shoot f4 sw now; kick a5 up; kick a4 up; join red
    join red navy twisted; join red red twisted; join red blue twisted; unjoin
    follow 99999999999999999999; replay 99999999999999999999; shoot a1 n;   ; shoot f4 sw
    """
  expect session("--level small --field 1", moves) == """
    I don't know that command. Type help to see them all.
    Give a square and a direction, as in: kick c3 ne
    Give a square and a direction, as in: plan c3 ne
    Give a square and a direction, as in: shoot c3 ne
    The squares go from a1 to h4.
    The directions are n, ne, e, se, s, sw, w and nw. North is up.
    Give two edges, as in: join red blue mirrored
    The edges are red, blue, green, gold, pink, teal.
    An edge is never joined to itself.
    A join is plain or mirrored.
    Give one edge, as in: unjoin red
    Give the number of a kick that you've taken, as in: follow 1
    Give the number of a kick that you've taken, as in: replay 1
    Take your shot from one of the ( ) spots: f2, f4, g2, g4.
    {small_1_scoring_shot}

    GOAL! The ball wraps around the world 2 times, and rolls in.

    The joins were:
      red and pink, mirrored     (not noted)
      blue and gold, plain       (not noted)
      green and teal, mirrored   (not noted)

    You used 0 practice kicks and 0 hints. The coach needs 2 kicks here.
    """
}

test "blank lines and mistakes cost nothing, and a miss exits with 0" {
  with_program(() => {
    clean = run_command("-l small -f 1", input: "shoot f4 n\n")
    expect clean.exit_code == 0 and clean.stdout.contains("No goal")
    expect clean.stdout.contains("You used 0 practice kicks and 0 hints.")

    noisy = run_command("-l small -f 1", input: "\n \t\nkick z9 n\nshoot a1 n\nSHOOT F4 N\n")
    refusals = """
      The squares go from a1 to h4.
      Take your shot from one of the ( ) spots: f2, f4, g2, g4.
      """
    expect noisy.stdout == clean.stdout.replace(narration.legend, "{narration.legend}\n{refusals}")
  })
}

test "the end of the input reveals nothing" {
  with_program(() => {
    result = run_command("", input: "kick a1 e")
    expect result.exit_code == 0 and result.stdout.contains("Kick 1")
    expect not result.stdout.contains("The joins were:")
  })
}

const readme: [u8] = embed "../README.md"

// The README's fenced blocks are the opening map, and then the moves and their answers.
test "the README's game runs as shown" {
  var blocks = List<Text>()
  for at, piece in readme.utf8_lossy().split_text("```\n").list() {
    if at % 2 == 1 { blocks.push(piece) }
  }

  lines = blocks.join("").lines()
  moves = lines.filter_map(line => line.strip_prefix("> ")).join("; ")
  answers = lines.filter(line => not line.starts_with("> ")).join("\n")
  expect session("--level small --field 1", "map; {moves}") == answers
}
