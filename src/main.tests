// Tests the options, the input and the exit codes, by running the real main on a simulated machine.
// The whole games that use `session` are in play/, by command.
import server/scenarios { CommandResult, run_command }
import ./drawing

with scenarios

fn with_program(scene: fn()) { scenarios.run(main, autostart: false, scene) }

// Plays a whole run, and returns what it printed after the opening screen. Moves are separated by
// "; " or by a new line.
pub fn session(options: Str, moves: Str) -> Text {
  var printed = ""
  with_program(() => {
    result = run_command(options, input: moves.replace("; ", "\n") + "\n")
    expect result.exit_code == 0 and result.stderr == ""
    printed = result.stdout
  })

  (_, some(rest)) = printed.cut_text("{narration.legend}\n") else panic("it opens with a map")
  rest.strip_suffix("\n") else panic("it prints whole lines")
}

test "the options choose the field, and it opens with just the help and the map" {
  with_program(() => {
    (level, number) = each((Level.small, u64(1)), (Level.large, u64.max_value()))
    map = drawing.draw(Field.deal(level, number).playground, [])
    expect run_command("-l {level.name} -f {number}", input: "").stdout == """
      FOOTBALL WITHOUT EDGES: {level.name} field {number}

      {narration.help(level)}

      {map}
      {narration.legend}

      """
  })
}

test "a random field's number deals it again" {
  with_program(() => {
    first = run_command("", input: "quit\n").stdout
    number = first.lines()[0].strip_prefix("FOOTBALL WITHOUT EDGES: medium field ")
      else panic("the first line names the field")
    expect run_command("--level medium --field {number}", input: "quit\n").stdout == first
  })
}

test "a wrong option exits with 2" {
  with_program(() => {
    for options in ["--level huge", "--field -1", "--field x"] {
      expect run_command(options) is CommandResult { exit_code: 2, stdout: "", .. }
    }
  })
}

test "a game goes on past mistakes, and stops reading after the shot" {
  with_program(() => {
    result = run_command("-l small -f 1", input: "\ndance\r\nkick a1 e\nquit\nkick a2 e\n")
    expect result.exit_code == 0 and result.stderr == ""
    expect result.stdout.starts_with("FOOTBALL WITHOUT EDGES: small field 1\n")
    expect result.stdout.contains("Type help to see them all.\nKick 1, a1 e: ")
    expect result.stdout.contains("The joins were:") and not result.stdout.contains("Kick 2")
  })
}

test "blank lines and mistakes cost nothing, and a miss exits with 0" {
  with_program(() => {
    clean = run_command("-l small -f 1", input: "shoot f4 n\n")
    expect clean.exit_code == 0 and clean.stdout.contains("No goal")
    expect clean.stdout.contains("You used 0 practice kicks and 0 hints.")

    noisy = run_command("-l small -f 1", input: "\n \t\nkick z9 n\nshoot a1 n\nSHOOT F4 N\n")
    refusals = """
      The squares go from a1 to h4.
      Take your shot from one of the ( ) spots: f2, f4, g2, g4.
      """
    expect noisy.stdout == clean.stdout.replace(narration.legend, "{narration.legend}\n{refusals}")
  })
}

test "the end of the input reveals nothing" {
  with_program(() => {
    result = run_command("", input: "kick a1 e")
    expect result.exit_code == 0 and result.stdout.contains("Kick 1")
    expect not result.stdout.contains("The joins were:")
  })
}
