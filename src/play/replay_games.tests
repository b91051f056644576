// Whole games that test `replay` and `check`.
import server/scenarios
import ../main { session }
import ../samples { small_1_scoring_shot }

with scenarios

test "a replay is open, then clashes, and then fits as a note is corrected" {
  moves = """
    kick b1 n; replay 1; join red pink; replay 1; hint; join red pink mirrored; replay 1
    join blue gold; check
    """
  expect session("--level small --field 1", moves) == """
    Kick 1, b1 n: passes nobody, and stops at c4.
                    red            blue
               a   b   c   d   e   f   g   h
             o═══════════════o═══════════════o
          1  ║NED  ↑   ·  [G]  ·  Fay  ·  Sue║
             ║                               ║
          2  ║ ·   ·   ·   ·   ·  ( ) ( )  · ║
     teal    ║                               ║  green
          3  ║ ·   ·   ·  Ben  ·  OLI Cal  · ║
             ║                               ║
          4  ║IVY  ·   ·  Max  ·  ( ) ( )  · ║
             o═══════════════o═══════════════o
                   pink            gold
    Kick 1, b1 n: passes nobody, and stops at c4.
    By your joins: passes nobody, and reaches red with 9 squares to go.
    Kick 1 is open at red. Still to pass: nobody.
    Your joins: red and pink, plain.
                    red            blue
               a   b   c   d   e   f   g   h
             o═════*═════════o═══════════════o
          1  ║NED  ↑   ·  [G]  ·  Fay  ·  Sue║
             ║     │                         ║
          2  ║ ·   ↑   ·   ·   ·  ( ) ( )  · ║
     teal    ║     │                         ║  green
          3  ║ ·   ↑   ·  Ben  ·  OLI Cal  · ║
             ║     │                         ║
          4  ║IVY  ↑   ·  Max  ·  ( ) ( )  · ║
             o═════*═════════o═══════════════o
                   pink            gold
      1  out by red from b1, in by pink at b4 n
      2  out by red from b1, in by pink at b4 n
      3  out by red from b1, in by pink at b4 n
    Kick 1, b1 n: passes nobody, and stops at c4.
    By your joins: passes nobody, and stops at b4.
    Kick 1 clashes. At least one of these is wrong: red and pink, plain.
    Coach: Kick 1 rules out red and pink, plain. Try: unjoin red
    Your joins: red and pink, mirrored.
                    red            blue
               a   b   c   d   e   f   g   h
             o═════*═══2═════o═══════════════o
          1  ║NED  ↑   ↑  [G]  ·  Fay  ·  Sue║
             ║     │   │                     ║
          2  ║ ·   ↑   ↑   ·   ·  ( ) ( )  · ║
     teal    ║     │   │                     ║  green
          3  ║ ·   ↑   ↑  Ben  ·  OLI Cal  · ║
             ║     │   │                     ║
          4  ║IVY  ↑   ↑  Max  ·  ( ) ( )  · ║
             o═════2═══*═════o═══════════════o
                   pink            gold
      1  out by red from b1, in by pink at c4 n (mirrored)
      2  out by red from c1, in by pink at b4 n (mirrored)
      3  out by red from b1, in by pink at c4 n (mirrored)
    Kick 1, b1 n: passes nobody, and stops at c4.
    By your joins: passes nobody, and stops at c4.
    Kick 1 fits your joins.
    Your joins: red and pink, mirrored; blue and gold, plain.
    Kick 1 fits your joins.
    No kick tests: blue and gold, plain.
    """
}

test "a clash blames only the notes before a child out of turn" {
  moves = """
    kick c1 n; kick c2 n; join red plum; replay 1; join blue gold; replay 1
    join green teal; join pink lime mirrored; replay 1; check; join red green; replay 2
    check
    """
  expect session("--level medium --field 7", moves) == """
    Kick 1, c1 n: passes Dot, Gus, MAX, JON, Gus, and stops at a3.
    Kick 2, c2 n: passes Dot, Gus, MAX, JON, Gus, and stops at g8.
    Your joins: red and plum, plain.
                    red            blue
               a   b   c   d   e   f   g   h
             o═════════1═════o═══════════════o
          1  ║Ben  ·   ↑  TOM  ·  Sue  ·  Leo║
             ║                               ║
          2  ║Oli Cal  ·  Hal  ·   ·   ·   · ║
     lime    ║                               ║  green
          3  ║ ·   ·   ·   ·  ( )  ·  MAX [G]║
             ║                               ║
          4  ║ ·   ·   ·   ·   ·  ( )  ·  FAY║
             o                               o
          5  ║ ·   ·   ·  Ann  ·   ·   ·   · ║
             ║                               ║
          6  ║ ·   ·  ( )  ·   ·   ·  JON  · ║
     plum    ║                               ║  gold
          7  1 →───→───→───→───→──Dot─Gus─(→)║
             ║                               ║
          8  ║ ·  UMA  ·   ·   ·   ·   ·   · ║
             o═══════════════o═══════════════o
                   teal            pink
      1  out by red from c1, in by plum at a7 e
    Kick 1, c1 n: passes Dot, Gus, MAX, JON, Gus, and stops at a3.
    By your joins: passes Dot, Gus, and reaches gold with 9 squares to go.
    Kick 1 is open at gold. Still to pass: MAX, JON, Gus.
    Your joins: red and plum, plain; blue and gold, plain.
                    red            blue
               a   b   c   d   e   f   g   h
             o═════════1═════o═════2═════════o
          1  ║Ben  ·   ↑  TOM  ·  Sue  ·  Leo║
             ║                     │         ║
          2  ║Oli Cal  ·  Hal  ·   ↓   ·   · ║
     lime    ║                     │         ║  green
          3  ║ ·   ·   ·   ·  ( )  ↓  MAX [G]║
             ║                     │         ║
          4  ║ ·   ·   ·   ·   ·  (↓)  ·  FAY║
             o                     │         o
          5  ║ ·   ·   ·  Ann  ·   ↓   ·   · ║
             ║                     │         ║
          6  ║ ·   ·  ( )  ·   ·   ↓  JON  · ║
     plum    ║                     │         ║  gold
          7  1 →───→───→───→───→──Dot─Gus─(→)2
             ║                     │         ║
          8  ║ ·  UMA  ·   ·   ·   ↓   ·   · ║
             o═══════════════o═══════════════o
                   teal            pink
      1  out by red from c1, in by plum at a7 e
      2  out by gold from h7, in by blue at f1 s
    Kick 1, c1 n: passes Dot, Gus, MAX, JON, Gus, and stops at a3.
    By your joins: passes Dot, Gus, Sue, Dot, and reaches pink with 1 square to go.
    Kick 1 clashes. At least one of these is wrong: red and plum, plain; blue and gold, plain.
    Your joins: red and plum, plain; blue and gold, plain; green and teal, plain.
    Your joins: red and plum, plain; blue and gold, plain; green and teal, plain; pink and lime, mirrored.
                    red            blue
               a   b   c   d   e   f   g   h
             o═════════1═════o═════2═════════o
          1  ║Ben  ·   ↑  TOM  ·  Sue  ·  Leo║
             ║                     │         ║
          2  3Oli Cal  ·  Hal  ·   ↓   ·   · ║
     lime    ║                     │         ║  green
          3  ║ ·   ·   ·   ·  ( )  ↓  MAX [G]║
             ║                     │         ║
          4  ║ ·   ·   ·   ·   ·  (↓)  ·  FAY║
             o                     │         o
          5  ║ ·   ·   ·  Ann  ·   ↓   ·   · ║
             ║                     │         ║
          6  ║ ·   ·  ( )  ·   ·   ↓  JON  · ║
     plum    ║                     │         ║  gold
          7  1 →───→───→───→───→──Dot─Gus─(→)2
             ║                     │         ║
          8  ║ ·  UMA  ·   ·   ·   ↓   ·   · ║
             o═══════════════o═════3═════════o
                   teal            pink
      1  out by red from c1, in by plum at a7 e
      2  out by gold from h7, in by blue at f1 s
      3  out by pink from f8, in by lime at a2 e (mirrored)
    Kick 1, c1 n: passes Dot, Gus, MAX, JON, Gus, and stops at a3.
    By your joins: passes Dot, Gus, Sue, Dot, Oli, and stops at a2.
    Kick 1 clashes. At least one of these is wrong: red and plum, plain; blue and gold, plain.
    Kick 1 clashes. At least one of these is wrong: red and plum, plain; blue and gold, plain.
    Kick 2 clashes. At least one of these is wrong: red and plum, plain; blue and gold, plain.
    No kick tests: green and teal, plain.
    Your joins: red and green, plain; blue and gold, plain; pink and lime, mirrored.
                    red            blue
               a   b   c   d   e   f   g   h
             o═════════1═════o═══════════════o
          1  ║Ben  ·   ↑  TOM  ·  Sue  ·  Leo║
             ║         │           │         ║
          2  2Oli─Cal──+──Hal──←───+───←───← 1
     lime    ║                     │         ║  green
          3  ║ ·   ·   ·   ·  ( )  ↑  MAX [G]║
             ║                     │         ║
          4  ║ ·   ·   ·   ·   ·  (↑)  ·  FAY║
             o                     │         o
          5  ║ ·   ·   ·  Ann  ·   ↑   ·   · ║
             ║                     │         ║
          6  ║ ·   ·  ( )  ·   ·   ↑  JON  · ║
     plum    ║                     │         ║  gold
          7  ║ ·   ·   ·   ·   ·  Dot Gus ( )║
             ║                     │         ║
          8  ║ ·  UMA  ·   ·   ·   ↑   ·   · ║
             o═══════════════o═════2═════════o
                   teal            pink
      1  out by red from c1, in by green at h2 w
      2  out by lime from a2, in by pink at f8 n (mirrored)
    Kick 2, c2 n: passes Dot, Gus, MAX, JON, Gus, and stops at g8.
    By your joins: passes Hal, Cal, Oli, Dot, Sue, and stops at f1.
    Kick 2 clashes. At least one of these is wrong: red and green, plain.
    Kick 1 clashes. At least one of these is wrong: red and green, plain.
    Kick 2 clashes. At least one of these is wrong: red and green, plain.
    """
}

test "a diagonal kick is replayed on a large field" {
  moves = """
    kick b1 se; join red gold; join blue plum mirrored; join green teal; join pink lime
    join rust navy; replay 1; check; unjoin blue; check
    """
  expect session("--level large --field 3", moves) == """
    Kick 1, b1 se: passes Eve, Ann, FAY, and stops at c6.
    Your joins: red and gold, plain.
    Your joins: red and gold, plain; blue and plum, mirrored.
    Your joins: red and gold, plain; blue and plum, mirrored; green and teal, plain.
    Your joins: red and gold, plain; blue and plum, mirrored; green and teal, plain; pink and lime, plain.
    Your joins: red and gold, plain; blue and plum, mirrored; green and teal, plain; pink and lime, plain; rust and navy, plain.
                    red            blue            green
               a   b   c   d   e   f   g   h   i   j   k   l
             o═══2═══════════o═══════════4═══o═══1═══════════o
          1  ║ ↙   ↘  Hal ( )  ·   ·   ↗   ·   ·   ↘   ·   · ║
             3       \\               /               \\       ║
          2  ║ ·   ·   ↘   ·  Jon [G]  ·  Cal UMA  ·   ↘  KIM║
     navy    ║           \\       /                       \\   ║  gold
          3  ║ ·   ·  ( )  ↘   ↗   ·  Pip Oli ( )  ·   ·   ↘ ║
             ║               X                               2
          4  ║ ·   ·   ·   ↗   ↘   ·  GUS  ·  Sue  ·   ·   · ║
             o           /       \\                           o
          5  ║ ·   ·  FAY  ·   ·   ↘   ·   ·   ·   ·   ·   · ║
             ║       /               \\                       ║
          6  ║ ·  Ann  ↖  Ned  ·   ·   ↘   ·  DOT Ivy BEN  · ║
     rust    ║   /       \\               \\                   ║  pink
          7  ║ ↗   ·  Max  ↖   ·   ·  LEO  ↘   ·   ·   ·  Raj║
             3               \\               \\               ║
          8  ║ ·  ( )  ·   ·   ↖   ·   ·   ·  Eve Tom  ·   · ║
             o═══════════════o═══4═══════════o═══1═══════════o
                   lime            plum            teal
      1  out by teal from i8, in by green at j1 se
      2  out by gold from l3, in by red at a1 sw
      3  out by navy from a1, in by rust at a7 ne
      4  out by blue from g1, in by plum at e8 nw (mirrored)
    Kick 1, b1 se: passes Eve, Ann, FAY, and stops at c6.
    By your joins: passes Eve, Ann, FAY, and stops at c6.
    Kick 1 fits your joins.
    Kick 1 fits your joins.
    No kick tests: pink and lime, plain.
    Your joins: red and gold, plain; green and teal, plain; pink and lime, plain; rust and navy, plain.
    Kick 1 is open at blue. Still to pass: nobody.
    No kick tests: pink and lime, plain.
    """
}

test "a kick between posts fits, and the routes come before the tally" {
  moves = """
    kick a1 se; kick e1 n; kick b1 s; join blue gold; join red pink mirrored
    join green teal; replay 1; check; hint; shoot f4 sw
    """
  expect session("--level small --field 1", moves) == """
    Kick 1, a1 se: passes Max, Max, NED, NED, and stops at b2.
    Kick 2, e1 n: passes nobody, and stops at e4.
    Kick 3, b1 s: passes nobody, and stops at b2.
    Your joins: blue and gold, plain.
    Your joins: red and pink, mirrored; blue and gold, plain.
    Your joins: red and pink, mirrored; blue and gold, plain; green and teal, plain.
                    red            blue
               a   b   c   d   e   f   g   h
             o═══════════════o═══════════════o
          1  ║NED  ·   ·  [G]  ·  Fay  ·  Sue║
             ║   \\                           ║
          2  ║ ·   +   ·   ·   ·  ( ) ( )  · ║
     teal    ║       \\                       ║  green
          3  ║ ·   ·   +  Ben  ·  OLI Cal  · ║
             ║           \\                   ║
          4  ║IVY  ·   ·  Max  ·  ( ) ( )  · ║
             o═══════════════o═══════════════o
                   pink            gold
    The ball hits a post, and bounces straight back.
    Kick 1, a1 se: passes Max, Max, NED, NED, and stops at b2.
    By your joins: passes Max, Max, NED, NED, and stops at b2.
    Kick 1 fits your joins.
    Kick 1 fits your joins.
    Kick 2 fits your joins.
    Kick 3 fits your joins.
    No kick tests: green and teal, plain.
    Coach: No shot is sure to score yet. Try: kick a1 n
    {small_1_scoring_shot}

    GOAL! The ball wraps around the world 2 times, and rolls in.

    The joins were:
      red and pink, mirrored     (you had it)
      blue and gold, plain       (you had it)
      green and teal, mirrored   (you had the wrong twist)

    Your practice kicks went through:
      Kick 1, a1 se: no edge
      Kick 2, e1 n: blue to gold, blue to gold, blue to gold
      Kick 3, b1 s: pink to red, pink to red

    You used 3 practice kicks and 1 hint. The coach needs 2 kicks here.
    """
}

test "a replay needs the number of a kick that was taken" {
  moves = """
    check; replay 1; kick b1 n; kick a2 e; replay 0; replay 3; replay; replay one
    replay 1 2; REPLAY 2; Check; quit
    """
  expect session("--level small --field 1", moves) == """
    You haven't taken a practice kick yet.
    Give the number of a kick that you've taken, as in: replay 1
    Kick 1, b1 n: passes nobody, and stops at c4.
    Kick 2, a2 e: passes nobody, and stops at b3.
    Give the number of a kick that you've taken, as in: replay 1
    Give the number of a kick that you've taken, as in: replay 1
    Give the number of a kick that you've taken, as in: replay 1
    Give the number of a kick that you've taken, as in: replay 1
    Give the number of a kick that you've taken, as in: replay 1
                    red            blue
               a   b   c   d   e   f   g   h
             o═══════════════o═══════════════o
          1  ║NED  ·   ·  [G]  ·  Fay  ·  Sue║
             ║                               ║
          2  ║ →───→───→───→───→──(→)─(→)──→ ║
     teal    ║                               ║  green
          3  ║ ·   ·   ·  Ben  ·  OLI Cal  · ║
             ║                               ║
          4  ║IVY  ·   ·  Max  ·  ( ) ( )  · ║
             o═══════════════o═══════════════o
                   pink            gold
    Kick 2, a2 e: passes nobody, and stops at b3.
    By your joins: passes nobody, and reaches green with 2 squares to go.
    Kick 2 is open at green. Still to pass: nobody.
    Kick 1 is open at red. Still to pass: nobody.
    Kick 2 is open at green. Still to pass: nobody.
    {small_1_scoring_shot}

    This shot would have scored: f4 sw.

    The joins were:
      red and pink, mirrored     (not noted)
      blue and gold, plain       (not noted)
      green and teal, mirrored   (not noted)

    Your practice kicks went through:
      Kick 1, b1 n: red to pink, red to pink, red to pink
      Kick 2, a2 e: green to teal
    """
}
