// Whole games that test `follow`: first those where it's played, and then those where it's refused.
import server/scenarios
import ../main { session }
import ../narration
import ../samples { small_1_scoring_shot }

with scenarios

test "a kick is followed twice over, and the map has all three" {
  moves = "kick b1 e; follow 1; follow 2; map"
  expect session("--level small --field 1", moves) == """
    Kick 1, b1 e: passes Fay, Sue, IVY, and stops at c4.
    Kick 2, c4 e: passes Max, NED, and stops at d1.
    Kick 3, d1 e: passes Fay, Sue, IVY, Max, and stops at e4.
                    red            blue
               a   b   c   d   e   f   g   h
             o═══════════════o═══════════════o
          1  ║NED  ·   ·  [G]  ·  Fay  ·  Sue║
             ║                               ║
          2  ║ ·   ·   ·   ·   ·  ( ) ( )  · ║
     teal    ║                               ║  green
          3  ║ ·   ·   ·  Ben  ·  OLI Cal  · ║
             ║                               ║
          4  ║IVY  ·   ·  Max  ·  ( ) ( )  · ║
             o═══════════════o═══════════════o
                   pink            gold
    [G] goal   ( ) shooting spot   o post   Defenders' names are in CAPITALS.
    Kick 1, b1 e: passes Fay, Sue, IVY, and stops at c4.
    Kick 2, c4 e: passes Max, NED, and stops at d1.
    Kick 3, d1 e: passes Fay, Sue, IVY, Max, and stops at e4.
    """
}

test "a kick is followed in the direction that it came off an edge or a post" {
  moves = "kick c1 n; follow 1; kick e1 nw; follow 3; kick a1 e; follow 5"
  expect session("--level medium --field 7", moves) == """
    Kick 1, c1 n: passes Dot, Gus, MAX, JON, Gus, and stops at a3.
    Kick 2, a3 e: passes MAX, UMA, Cal, and stops at b6.
    Kick 3, e1 nw: passes MAX, FAY, FAY, MAX, MAX, FAY, FAY, MAX, and stops at e1.
    Kick 4, e1 se: passes MAX, FAY, FAY, MAX, MAX, FAY, FAY, MAX, and stops at f2.
    Kick 5, a1 e: passes TOM, Sue, Leo, Ann, Hal, TOM, UMA, and stops at b8.
    Kick 6, b8 e: passes Leo, FAY, and stops at c4.
    """
}

test "following ignores wrong notes, and the new kick is replayed and checked" {
  moves = "kick b1 se; join red blue; join green gold mirrored; follow 1; replay 2; check; hint"
  expect session("--level medium --field 7", moves) == """
    Kick 1, b1 se: passes JON, Leo, Ben, Gus, Hal, and stops at c3.
    Your joins: red and blue, plain.
    Your joins: red and blue, plain; green and gold, mirrored.
    Kick 2, c3 sw: passes JON, Leo, Ben, Gus, and stops at h6.
                    red            blue
               a   b   c   d   e   f   g   h
             o═══════════════o═══════════════o
          1  ║Ben  ·   ·  TOM  ·  Sue  ·  Leo║
             ║                               ║
          2  ║Oli Cal  ·  Hal  ·   ·   ·   · ║
     lime    ║                               ║  green
          3  ║ ·   ·   ↙   ·  ( )  ·  MAX [G]║
             ║       /                       ║
          4  ║ ·   ↙   ·   ·   ·  ( )  ·  FAY║
             o   /                           o
          5  ║ ↙   ·   ·  Ann  ·   ·   ·   · ║
             ║                               ║
          6  ║ ·   ·  ( )  ·   ·   ·  JON  · ║
     plum    ║                               ║  gold
          7  ║ ·   ·   ·   ·   ·  Dot Gus ( )║
             ║                               ║
          8  ║ ·  UMA  ·   ·   ·   ·   ·   · ║
             o═══════════════o═══════════════o
                   teal            pink
    Kick 2, c3 sw: passes JON, Leo, Ben, Gus, and stops at h6.
    By your joins: passes nobody, and reaches plum with 15 squares to go.
    Kick 2 is open at plum. Still to pass: JON, Leo, Ben, Gus.
    Kick 1 clashes. At least one of these is wrong: green and gold, mirrored.
    Kick 2 is open at plum. Still to pass: JON, Leo, Ben, Gus.
    No kick tests: red and blue, plain.
    Coach: Kick 1 rules out red and blue, plain. Try: unjoin red
    """
}

test "an older kick is followed twice, and the ending lists each" {
  moves = "kick i3 ne; kick e4 w; follow 1; follow 1; follow 4; quit"
  expect session("--level large --field 3", moves) == """
    Kick 1, i3 ne: passes FAY, Ann, and stops at k2.
    Kick 2, e4 w: passes FAY, and stops at a4.
    Kick 3, k2 nw: passes Eve, Ivy, Oli, Sue, BEN, Raj, and stops at l7.
    Kick 4, k2 nw: passes Eve, Ivy, Oli, Sue, BEN, Raj, and stops at l7.
    Kick 5, l7 se: passes nobody, and stops at d4.
                    red            blue            green
               a   b   c   d   e   f   g   h   i   j   k   l
             o═══════════════o═══════════4═══o═══════════1═══o
          1  ║ ·   ·  Hal ( )  ·   ·   ↙   ·   ·   ·   ↗   · ║
             ║                       /               /       ║
          2  ║ ·   ·   ·   ·  Jon [G]  ·  Cal UMA  ↗   ·  KIM║
     navy    ║                                   /           ║  gold
          3  ║ ·   ·  ( )  ·   ·   ·  Pip Oli (↗)  ·   ·   · ║
             3                                               ║
          4  ║ ↘   ·   ·   ·   ·   ·  GUS  ·  Sue  ·   ·   · ║
             o   \\                                           o
          5  ║ ·   ↘  FAY  ·   ·   ·   ·   ·   ·   ·   ·   · ║
             3       \\                                       ║
          6  ║ ↖  Ann  ↘  Ned  ·   ·   ·   ·  DOT Ivy BEN  · ║
     rust    ║   \\       \\                                   ║  pink
          7  ║ ·   ↖  Max  ↘   ·   ·  LEO  ·   ·   ·   ·  Raj║
             ║       \\       \\                               2
          8  ║ ·  ( )  ↖   ·   ↘   ·   ·   ·  Eve Tom  ·   ↗ ║
             o═══════════2═══o═══4═══════════o═══════════1═══o
                   lime            plum            teal
      1  out by green from k1, in by teal at l8 ne
      2  out by pink from l8, in by lime at c8 nw
      3  out by rust from a6, in by navy at a4 se
      4  out by plum from e8, in by blue at g1 sw (mirrored)

    This shot would have scored: i3 ne.

    The joins were:
      red and gold, plain        (not noted)
      blue and plum, mirrored    (not noted)
      green and teal, plain      (not noted)
      pink and lime, plain       (not noted)
      rust and navy, plain       (not noted)

    Your practice kicks went through:
      Kick 1, i3 ne: green to teal, pink to lime, rust to navy, plum to blue, rust to navy, red to gold
      Kick 2, e4 w: navy to rust, pink to lime
      Kick 3, k2 nw: green to teal, red to gold, plum to blue
      Kick 4, k2 nw: green to teal, red to gold, plum to blue
      Kick 5, l7 se: pink to lime, green to teal, pink to lime, rust to navy, plum to blue
    """
}

test "followed kicks count for the coach and in the tally" {
  moves = "kick d1 e; follow 1; follow 2; hint; shoot f4 sw"
  expect session("--level small --field 1", moves) == """
    Kick 1, d1 e: passes Fay, Sue, IVY, Max, and stops at e4.
    Kick 2, e4 e: passes NED, Fay, and stops at f1.
    Kick 3, f1 e: passes Sue, IVY, Max, and stops at g4.
    Coach: Kick 1 leaves green only one choice. Try: join green teal mirrored
    {small_1_scoring_shot}

    GOAL! The ball wraps around the world 2 times, and rolls in.

    The joins were:
      red and pink, mirrored     (not noted)
      blue and gold, plain       (not noted)
      green and teal, mirrored   (not noted)

    Your practice kicks went through:
      Kick 1, d1 e: green to teal
      Kick 2, e4 e: green to teal
      Kick 3, f1 e: green to teal

    You used 3 practice kicks and 1 hint. The coach needs 2 kicks here.
    """
}

test "following needs the number of a kick that was taken" {
  moves = """
    follow 1; kick d1 e; follow; follow 0; follow 2; follow one
    follow 1 2; follow +1; FOLLOW 01; help
    """
  expect session("--level small --field 1", moves) == """
    Give the number of a kick that you've taken, as in: follow 1
    Kick 1, d1 e: passes Fay, Sue, IVY, Max, and stops at e4.
    Give the number of a kick that you've taken, as in: follow 1
    Give the number of a kick that you've taken, as in: follow 1
    Give the number of a kick that you've taken, as in: follow 1
    Give the number of a kick that you've taken, as in: follow 1
    Give the number of a kick that you've taken, as in: follow 1
    Give the number of a kick that you've taken, as in: follow 1
    Kick 2, e4 e: passes NED, Fay, and stops at f1.
    {narration.help(:small)}
    """
}

test "a refused follow says what would help and is free, and the right notes don't settle it" {
  moves = """
    kick a2 e; follow 1; join red pink mirrored; join blue gold; join green teal mirrored
    check; follow 1; follow 2; kick b1 e; follow 1; shoot f4 sw
    """
  expect session("--level small --field 1", moves) == """
    Kick 1, a2 e: passes nobody, and stops at b3.
    Your kicks don't show yet which way kick 1 was rolling when it stopped at b3.
    Noting joins won't settle it. Take a different kick, and then try: follow 1
    Your joins: red and pink, mirrored.
    Your joins: red and pink, mirrored; blue and gold, plain.
    Your joins: red and pink, mirrored; blue and gold, plain; green and teal, mirrored.
    Kick 1 fits your joins.
    No kick tests: red and pink, mirrored; blue and gold, plain.
    Your kicks don't show yet which way kick 1 was rolling when it stopped at b3.
    Noting joins won't settle it. Take a different kick, and then try: follow 1
    Give the number of a kick that you've taken, as in: follow 1
    Kick 2, b1 e: passes Fay, Sue, IVY, and stops at c4.
    Kick 3, b3 e: passes Ben, OLI, Cal, and stops at c2.
    {small_1_scoring_shot}

    GOAL! The ball wraps around the world 2 times, and rolls in.

    The joins were:
      red and pink, mirrored     (you had it)
      blue and gold, plain       (you had it)
      green and teal, mirrored   (you had it)

    Your practice kicks went through:
      Kick 1, a2 e: green to teal
      Kick 2, b1 e: green to teal
      Kick 3, b3 e: green to teal

    You used 3 practice kicks and 0 hints. The coach needs 2 kicks here.
    """
}

test "a refused follow gives its number on both lines, and the help warns of it" {
  moves = "hint; kick a1 w; follow 1; kick a1 w; follow 02; help"
  expect session("--level medium --field 8", moves) == """
    Coach: No shot is sure to score yet. Try: kick a1 w
    Kick 1, a1 w: passes Gus, UMA, Leo, IVY, and stops at h1.
    Your kicks don't show yet which way kick 1 was rolling when it stopped at h1.
    Noting joins won't settle it. Take a different kick, and then try: follow 1
    Kick 2, a1 w: passes Gus, UMA, Leo, IVY, and stops at h1.
    Your kicks don't show yet which way kick 2 was rolling when it stopped at h1.
    Noting joins won't settle it. Take a different kick, and then try: follow 2
    {narration.help(:medium)}
    """
}
