// Whole games that test `hint`: first the kicks that it names, and then the goals that it promises.
import server/scenarios
import ../main { session }

with scenarios

test "the coach names just the kicks that it needs" {
  moves = "hint; kick g4 n; kick h5 n; kick b2 n; kick e1 e; hint; join red plum; hint; check"
  expect session("--level medium --field 10", moves) == """
    Coach: No shot is sure to score yet. Try: kick h8 e
    Kick 1, g4 n: passes PIP, Max, Kim, Leo, Oli, and stops at c6.
    Kick 2, h5 n: passes CAL, Ben, CAL, Uma, HAL, Gus, and stops at d5.
    Kick 3, b2 n: passes Ann, and stops at h2.
    Kick 4, e1 e: passes Ben, PIP, Leo, and stops at d3.
    Coach: Kicks 1 and 3 leave red only one choice. Try: join red plum mirrored
    Your joins: red and plum, plain.
    Coach: Kick 3 rules out red and plum, plain. Try: unjoin red
    Kick 1 is open at blue. Still to pass: PIP, Max, Kim, Leo, Oli.
    Kick 2 is open at blue. Still to pass: CAL, Uma, HAL, Gus.
    Kick 3 clashes. At least one of these is wrong: red and plum, plain.
    Kick 4 is open at green. Still to pass: PIP, Leo.
    """
}

test "the coach names both of the kicks that it takes to rule out a note" {
  moves = """
    kick g4 n; kick h5 n; kick b2 n; join red pink mirrored; map; hint; unjoin pink
    unjoin pink
    """
  expect session("--level medium --field 10", moves) == """
    Kick 1, g4 n: passes PIP, Max, Kim, Leo, Oli, and stops at c6.
    Kick 2, h5 n: passes CAL, Ben, CAL, Uma, HAL, Gus, and stops at d5.
    Kick 3, b2 n: passes Ann, and stops at h2.
    Your joins: red and pink, mirrored.
                    red            blue
               a   b   c   d   e   f   g   h
             o═══════════════o═══════════════o
          1  ║ ·   ·  Sue IVY  ·   ·  ( ) Ben║
             ║                               ║
          2  ║ ·   ·  Ann  ·  ( )  ·   ·  ( )║
     lime    ║                               ║  green
          3  ║ ·  Max  ·   ·  PIP  ·   ·   · ║
             ║                               ║
          4  ║ ·  Gus HAL  ·   ·  Uma  ·  CAL║
             o                               o
          5  ║ ·   ·   ·   ·   ·   ·   ·   · ║
             ║                               ║
          6  ║[G]  ·  Oli  ·  Leo  ·   ·  Kim║
     plum    ║                               ║  gold
          7  ║ ·   ·   ·   ·  ( )  ·   ·   · ║
             ║                               ║
          8  ║ ·   ·   ·   ·   ·   ·   ·  EVE║
             o═══════════════o═══════════════o
                   teal            pink
    [G] goal   ( ) shooting spot   o post   Defenders' names are in CAPITALS.
    Kick 1, g4 n: passes PIP, Max, Kim, Leo, Oli, and stops at c6.
    Kick 2, h5 n: passes CAL, Ben, CAL, Uma, HAL, Gus, and stops at d5.
    Kick 3, b2 n: passes Ann, and stops at h2.
    Your joins: red and pink, mirrored.
    Coach: Kicks 1 and 3 rule out red and pink, mirrored. Try: unjoin red
    You have no joins noted.
    You have no joins noted.
    """
}

test "the coach names three kicks, and giving up shows where each went" {
  moves = "kick b7 s; kick e7 e; kick d6 n; kick d5 e; hint; quit"
  expect session("--level medium --field 6", moves) == """
    Kick 1, b7 s: passes KIM, Jon, Ben, SUE, and stops at g8.
    Kick 2, e7 e: passes Eve, Oli, and stops at c3.
    Kick 3, d6 n: passes DOT, Ivy, and stops at h5.
    Kick 4, d5 e: passes Ivy, Eve, and stops at d1.
    Coach: Kicks 1, 2 and 3 leave red only one choice. Try: join red plum mirrored
                    red            blue
               a   b   c   d   e   f   g   h
             o═══════════════o═════════════2═o
          1  1 →───→───→───→───→───→───→───+ 2
             ║                             │ ║
          2  ║KIM ( ) Jon  ·  Ben  ·  ( )  ↓ ║
     lime    ║                             │ ║  green
          3  ║ ·   ·  Oli  ·   ·   ·   ·  Eve║
             ║                             │ ║
          4  ║ ·  NED  ·  DOT  ·   ·   ·   ↓ ║
             o                             │ o
          5  ║ ·   ·  [G]──←───←───←───←───+ 3
             ║                             │ ║
          6  ║ ·  Max  ·   ·   ·   ·   ·  Ivy║
     plum    ║                             │ ║  gold
          7  ║ ·   ·  Fay  ·  UMA  ·  ( )  ↓ ║
             ║                             │ ║
          8  ║(↓)  ·   ·  Raj Tom  ·  SUE  ↓ ║
             o═1═════════════o═════════════3═o
                   teal            pink
      1  out by teal from a8, in by lime at a1 e (mirrored)
      2  out by green from h1, in by blue at h1 s
      3  out by pink from h8, in by gold at h5 w (mirrored)

    This shot would have scored: a8 s.

    The joins were:
      red and plum, mirrored     (not noted)
      blue and green, plain      (not noted)
      gold and pink, mirrored    (not noted)
      teal and lime, mirrored    (not noted)

    Your practice kicks went through:
      Kick 1, b7 s: teal to lime, green to blue
      Kick 2, e7 e: gold to pink, blue to green
      Kick 3, d6 n: red to plum, gold to pink
      Kick 4, d5 e: gold to pink, blue to green
    """
}

test "the coach warns of a plan that reaches an edge with no note, until it's noted" {
  moves = """
    kick f1 n; join red teal mirrored; join blue green plain; hint; plan e2 se; join gold pink
    hint; shoot e2 se
    """
  expect session("--level small --field 13", moves) == """
    Kick 1, f1 n: passes KIM, Ned, and stops at b1.
    Your joins: red and teal, mirrored.
    Your joins: red and teal, mirrored; blue and green, plain.
    Coach: You've heard enough to be sure of a goal. Try: shoot e2 se
    A plan won't show that goal, but it scores with any joins that fit your kicks.
                    red            blue
               a   b   c   d   e   f   g   h
             o═══════════════o═══════════════o
          1  ║ ·  [G]  ·   ·  Hal Pip  ·   · ║
             ║                               ║
          2  ║ ·  Fay BEN  ·  (↘)  ·   ·   · ║
     teal    ║                   \\           ║  green
          3  ║Ned  ·   ·  KIM ( )  ↘   ·   · ║
             ║                       \\       ║
          4  ║Leo SUE  ·  ( )  ·   ·  (↘)  · ║
             o═══════════════o═══════════════o
                   pink            gold
    Going by your joins, it reaches gold, which you haven't joined yet.
    Your joins: red and teal, mirrored; blue and green, plain; gold and pink, plain.
    Coach: You've heard enough to be sure of a goal. Try: shoot e2 se
                    red            blue
               a   b   c   d   e   f   g   h
             o═══2═══════════o═══════════════o
          1  ║ ·  [G]  ·   ·  Hal Pip  ·   · ║
             ║                               ║
          2  ║ ·  Fay BEN  ·  (↘)  ·   ·   · ║
     teal    ║                   \\           ║  green
          3  ║Ned  ·   ·  KIM ( )  ↘   ·   · ║
             2                       \\       ║
          4  ║Leo SUE  ·  ( )  ·   ·  (↘)  · ║
             o═══1═══════════o═══════════1═══o
                   pink            gold
      1  out by gold from g4, in by pink at a4 nw
      2  out by teal from a4, in by red at b1 se (mirrored)

    GOAL! The ball wraps around the world 2 times, and rolls in.

    The joins were:
      red and teal, mirrored     (you had it)
      blue and green, plain      (you had it)
      gold and pink, plain       (you had it)

    Your practice kicks went through:
      Kick 1, f1 n: blue to green, teal to red

    You used 1 practice kick and 2 hints. The coach needs 1 kick here.
    """
}

test "the coach warns of a plan that meets a defender, and the shot scores" {
  moves = """
    kick e1 ne; join red blue mirrored; join green teal mirrored; join gold pink; hint
    plan f1 nw; check; shoot f1 nw
    """
  expect session("--level small --field 6", moves) == """
    Kick 1, e1 ne: passes nobody, and stops at c4.
    Your joins: red and blue, mirrored.
    Your joins: red and blue, mirrored; green and teal, mirrored.
    Your joins: red and blue, mirrored; green and teal, mirrored; gold and pink, plain.
    Coach: You've heard enough to be sure of a goal. Try: shoot f1 nw
    A plan won't show that goal, but it scores with any joins that fit your kicks.
                    red            blue
               a   b   c   d   e   f   g   h
             o═══1═══════════o═══1═══════════o
          1  ║Uma  ·   ·  ( )  ·  (↖)  ·  ( )║
             2                               ║
          2  ║Ben  ·   ·  Eve Oli  ·   ·   · ║
     teal    ║                               ║  green
          3  ║ ·  TOM  ·   ·   ·  Kim [G] DOT║
             ║                               2
          4  ║ ·   ·  ( )  ·   ·   ·   ·  SUE║
             o═══════════════o═══════════════o
                   pink            gold
      1  out by blue from f1, in by red at a1 sw (mirrored)
      2  out by teal from a1, in by green at h3 nw (mirrored)
    Going by your joins, DOT stops it at h3.
    Kick 1 clashes. At least one of these is wrong: red and blue, mirrored; gold and pink, plain.
                    red            blue
               a   b   c   d   e   f   g   h
             o═══════════1═══o═══1═══════════o
          1  ║Uma  ·   ·  (↘)  ·  (↖)  ·  ( )║
             ║               \\               3
          2  ║Ben  ·   ·  Eve Oli  ·   ·   ↙ ║
     teal    ║                   \\       /   ║  green
          3  ║ ·  TOM  ·   ·   ·  Kim [G] DOT║
             3                       \\       ║
          4  ║ ↖   ·  ( )  ·   ·   ·   ↘  SUE║
             o═══2═══════════o═══════════2═══o
                   pink            gold
      1  out by blue from f1, in by red at d1 se
      2  out by gold from g4, in by pink at a4 nw
      3  out by teal from a4, in by green at h2 sw (mirrored)

    GOAL! The ball wraps around the world 3 times, and rolls in.

    The joins were:
      red and blue, plain        (you had the wrong twist)
      green and teal, mirrored   (you had it)
      gold and pink, plain       (you had it)

    Your practice kicks went through:
      Kick 1, e1 ne: blue to red, teal to green, blue to red, gold to pink

    You used 1 practice kick and 1 hint. The coach needs 2 kicks here.
    """
}

test "the coach warns of a plan that goes all the way around" {
  moves = "kick e1 e; join red green; join blue gold; join pink teal; hint; plan e4 w"
  expect session("--level small --field 41", moves) == """
    Kick 1, e1 e: passes nobody, and stops at b4.
    Your joins: red and green, plain.
    Your joins: red and green, plain; blue and gold, plain.
    Your joins: red and green, plain; blue and gold, plain; pink and teal, plain.
    Coach: You've heard enough to be sure of a goal. Try: shoot e4 w
    A plan won't show that goal, but it scores with any joins that fit your kicks.
                    red            blue
               a   b   c   d   e   f   g   h
             o═2═════════════o═══════════════o
          1  ║(↑) EVE [G]  ·   ·   ·   ·   · ║
             ║ │                             ║
          2  ║ ↑   ·  SUE  ·  Uma Ned Tom  · ║
     teal    ║ │                             ║  green
          3  ║ ↑  ( )  ·   ·  GUS ( )  ·   · ║
             ║ │                             ║
          4  1 +───←──Max──←──(←)──←──Oli──← 2
             o═1═════════════o═══════════════o
                   pink            gold
      1  out by teal from a4, in by pink at a4 n
      2  out by red from a1, in by green at h4 w
    Going by your joins, it comes all the way back to you.
    """
}

test "the coach warns of a plan on a large field" {
  moves = """
    kick a1 w; join red teal plain; join blue navy plain; join green plum mirrored; kick b1 s
    join gold lime mirrored; hint; plan c3 sw
    """
  expect session("--level large --field 6", moves) == """
    Kick 1, a1 w: passes OLI, FAY, MAX, Dot, CAL, Ann, and stops at d5.
    Your joins: red and teal, plain.
    Your joins: red and teal, plain; blue and navy, plain.
    Your joins: red and teal, plain; blue and navy, plain; green and plum, mirrored.
    Kick 2, b1 s: passes LEO, Hal, Ann, and stops at g2.
    Your joins: red and teal, plain; blue and navy, plain; green and plum, mirrored; gold and lime, mirrored.
    Coach: You've heard enough to be sure of a goal. Try: shoot c3 sw
    A plan won't show that goal, but it scores with any joins that fit your kicks.
                    red            blue            green
               a   b   c   d   e   f   g   h   i   j   k   l
             o═══════════════o═══════════════o═══════════════o
          1  ║ ·  UMA  ·  CAL  ·  Ned  ·   ·   ·   ·   ·   · ║
             ║                                               ║
          2  ║ ·   ·  ( )  ·  ( )  ·   ·   ·   ·  Eve  ·  MAX║
     navy    ║                                               ║  gold
          3  ║ ·   ·  (↙) Ann  ·  Hal  ·   ·   ·   ·  LEO [G]║
             ║       /                                       ║
          4  ║JON  ↙   ·   ·   ·   ·   ·  Tom  ·   ·   ·   · ║
             o   /                                           o
          5  ║ ↙   ·   ·   ·  OLI Raj Sue  ·   ·   ·   ·  Dot║
             ║                                               ║
          6  ║ ·   ·   ·   ·  FAY  ·   ·  Ben Ivy  ·   ·   · ║
     rust    ║                                               ║  pink
          7  ║Pip  ·   ·   ·  ( ) Gus  ·   ·   ·   ·  Kim  · ║
             ║                                               ║
          8  ║ ·   ·   ·   ·   ·   ·   ·   ·   ·   ·   ·   · ║
             o═══════════════o═══════════════o═══════════════o
                   lime            plum            teal
    Going by your joins, it reaches rust, which you haven't joined yet.
    """
}

test "of two sure shots, the coach names the first, though a plan shows the other" {
  moves = "kick f1 n; join red green; join blue pink mirrored; hint; plan c3 sw; plan g1 e"
  expect session("--level small --field 92", moves) == """
    Kick 1, f1 n: passes GUS, Ivy, Max, and stops at d2.
    Your joins: red and green, plain.
    Your joins: red and green, plain; blue and pink, mirrored.
    Coach: You've heard enough to be sure of a goal. Try: shoot c3 sw
    A plan won't show that goal, but it scores with any joins that fit your kicks.
                    red            blue
               a   b   c   d   e   f   g   h
             o═══════════2═══o═══════════1═══o
          1  ║PIP Leo  ↙   ·   ·   ·  ( )  ↘ ║
             ║       /                       2
          2  ║ ·   ↙  Ivy Max  ·  ( )  ·   · ║
     teal    ║   /                           ║  green
          3  ║ ↙   ·  (↙)  ·   ·  Hal Fay  · ║
             ║       /                       ║
          4  ║ ·   ↙  GUS  ·  [G] SUE ( )  · ║
             o═══1═══════════o═══════════════o
                   pink            gold
      1  out by pink from b4, in by blue at h1 se (mirrored)
      2  out by green from h1, in by red at c1 sw
    Going by your joins, it reaches teal, which you haven't joined yet.
                    red            blue
               a   b   c   d   e   f   g   h
             o═════════════1═o═2═════════════o
          1  ║PIP Leo  ·   ↓   ↓   ·  (→)──→ 1
             ║             │   │             ║
          2  ║ ·   ·  Ivy Max  ↓  ( )  ·   · ║
     teal    ║             │   │             ║  green
          3  ║ ·   ·  ( )  ↓   ↓  Hal Fay  · ║
             ║             │   │             ║
          4  ║ ·   ·  GUS  ↓  [G] SUE ( )  · ║
             o═════════════2═o═══════════════o
                   pink            gold
      1  out by green from h1, in by red at d1 s
      2  out by pink from d4, in by blue at e1 s (mirrored)
    Going by your joins, it rolls into the goal.
    """
}

test "a promise is one line if its plan scores, whatever the other notes are" {
  moves = """
    kick b1 n; join red teal mirrored; join blue green; hint; join gold pink; hint
    join gold pink mirrored; hint
    """
  expect session("--level small --field 218", moves) == """
    Kick 1, b1 n: passes Ivy, Hal, Kim, and stops at f1.
    Your joins: red and teal, mirrored.
    Your joins: red and teal, mirrored; blue and green, plain.
    Coach: You've heard enough to be sure of a goal. Try: shoot f2 n
    Your joins: red and teal, mirrored; blue and green, plain; gold and pink, plain.
    Coach: You've heard enough to be sure of a goal. Try: shoot f2 n
    Your joins: red and teal, mirrored; blue and green, plain; gold and pink, mirrored.
    Coach: You've heard enough to be sure of a goal. Try: shoot f2 n
    """
}
