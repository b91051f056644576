// Whole games that test `shoot` and `quit`.
import server/scenarios
import ../main { session }

with scenarios

test "a defender stops the shot, and no more moves are read" {
  moves = "kick c1 n; join red blue; shoot c6 n; kick a1 e"
  expect session("--level medium --field 7", moves) == """
    Kick 1, c1 n: passes Dot, Gus, MAX, JON, Gus, and stops at a3.
    Your joins: red and blue, plain.
                    red            blue
               a   b   c   d   e   f   g   h
             o═════════1═════o═════════2═════o
          1  ║Ben  ·   ↑  TOM  ·  Sue  ↓  Leo║
             ║         │               │     ║
          2  ║Oli Cal  ↑  Hal  ·   ·   ↓   · ║
     lime    ║         │               │     ║  green
          3  ║ ·   ·   ↑   ·  ( )  ·  MAX [G]║
             ║         │                     ║
          4  ║ ·   ·   ↑   ·   ·  ( )  ·  FAY║
             o         │                     o
          5  ║ ·   ·   ↑  Ann  ·   ·   ·   · ║
             ║         │                     ║
          6  ║ ·   ·  (↑)  ·   ·   ·  JON  · ║
     plum    ║                               ║  gold
          7  1 →───→───→───→───→──Dot─Gus─(→)2
             ║                               ║
          8  ║ ·  UMA  ·   ·   ·   ·   ·   · ║
             o═══════════════o═══════════════o
                   teal            pink
      1  out by red from c1, in by plum at a7 e
      2  out by gold from h7, in by blue at g1 s (mirrored)

    No goal: MAX stops the ball at g3. A scoring shot was e3 ne.

    The joins were:
      red and plum, plain        (you had another pairing)
      blue and gold, mirrored    (you had another pairing)
      green and teal, mirrored   (not noted)
      pink and lime, mirrored    (not noted)

    Your practice kicks went through:
      Kick 1, c1 n: red to plum, gold to blue, pink to lime

    You used 1 practice kick and 0 hints. The coach needs 2 kicks here.
    """
}

test "a shot between two posts comes all the way back, as its plan did" {
  moves = "plan b2 se; shoot b2 se"
  expect session("--level small --field 3", moves) == """
                    red            blue
               a   b   c   d   e   f   g   h
             o═══════════════o═══════════════o
          1  ║ +   ·  HAL DOT ( ) LEO  ·   · ║
             ║   \\                           ║
          2  ║Oli (↘)  ·  Jon ( ) ( )  ·   · ║
     teal    ║       \\                       ║  green
          3  ║Tom  ·   +   ·   ·   ·   ·   · ║
             ║           \\                   ║
          4  ║[G]  ·   ·   +  Ivy  ·   ·  Uma║
             o═══════════════o═══════════════o
                   pink            gold
    The ball hits a post, and bounces straight back.
    Going by your joins, it comes all the way back to you.
                    red            blue
               a   b   c   d   e   f   g   h
             o═══════════════o═══════════════o
          1  ║ +   ·  HAL DOT ( ) LEO  ·   · ║
             ║   \\                           ║
          2  ║Oli (↘)  ·  Jon ( ) ( )  ·   · ║
     teal    ║       \\                       ║  green
          3  ║Tom  ·   +   ·   ·   ·   ·   · ║
             ║           \\                   ║
          4  ║[G]  ·   ·   +  Ivy  ·   ·  Uma║
             o═══════════════o═══════════════o
                   pink            gold
    The ball hits a post, and bounces straight back.

    No goal: the ball comes all the way back to you. A scoring shot was f2 ne.

    The joins were:
      red and pink, plain        (not noted)
      blue and gold, mirrored    (not noted)
      green and teal, mirrored   (not noted)

    You used 0 practice kicks and 0 hints. The coach needs 3 kicks here.
    """
}

test "a shot and its plan number their wraps past 9" {
  moves = """
    join teal red; join pink blue mirrored; join plum green mirrored; join navy gold
    join rust lime; plan i3 ne; shoot i3 ne
    """
  expect session("--level large --field 296", moves) == """
    Your joins: red and teal, plain.
    Your joins: red and teal, plain; blue and pink, mirrored.
    Your joins: red and teal, plain; blue and pink, mirrored; green and plum, mirrored.
    Your joins: red and teal, plain; blue and pink, mirrored; green and plum, mirrored; gold and navy, plain.
    Your joins: red and teal, plain; blue and pink, mirrored; green and plum, mirrored; gold and navy, plain; lime and rust, plain.
                    red            blue            green
               a   b   c   d   e   f   g   h   i   j   k   l
             o═══════════5═══o═══════════6═══o═══*═══════*═══o
          1  ║ ·   ·   ↗   ·  Uma  ·   ↙  Leo  ↗   ↖   ↗   ↖ ║
            10       /               /       /       X       10
          2  ║ ↖   ↗   ·   ·   ·   ↙   ·  Cal  ·   ↗   ↖  EVE║
     navy    ║   X               /       /       /       \\   ║  gold
          3  ║Gus  ↖   ·  Raj  ↙  ( ) Jon  ·  (↗) Max SUE  ↖ ║
             *       \\       /       /                       *
          4  ║ ↖  IVY  ↖   ↙   ·   ↗   ·  Fay  ·   ·   ·   ↗ ║
             o   \\       X       /                       /   o
          5  ║ ·   ↖   ↙   ↖   ↗   ·  KIM OLI  ·   ·   ↗   · ║
             ║       X       X                       /       ║
          6  ║ ·  (↙)  ↖   ↗   ↖  Ned  ·  Tom  ·   ↗   ·  ( )║
     rust    ║   /       X       \\               /           ║  pink
          7  ║Pip  ·   ↗   ↖  BEN  ↖  [G]  ·   ↗  DOT Hal  · ║
             *       /       \\       X       /               6
          8  ║ ↖   ↗   ·   ·   ↖   ↗   ↖   ↗   ·   ·   ·  Ann║
             o═══*═══════════o═══*═══════*═══o═══════════5═══o
                   lime            plum            teal
      1  out by green from k1, in by plum at e8 nw (mirrored)
      2  out by navy from a4, in by gold at l3 nw
      3  out by green from j1, in by plum at h8 ne (mirrored)
      4  out by gold from l4, in by navy at a3 ne
      5  out by red from c1, in by teal at l8 ne
      6  out by pink from l8, in by blue at g1 sw (mirrored)
      7  out by rust from a7, in by lime at a8 nw
      8  out by rust from a8, in by lime at b8 ne
      9  out by green from i1, in by plum at g8 nw (mirrored)
     10  out by navy from a2, in by gold at l1 nw
     11  out by green from l1, in by plum at f8 ne (mirrored)
    Going by your joins, it rolls into the goal.
                    red            blue            green
               a   b   c   d   e   f   g   h   i   j   k   l
             o═══════════5═══o═══════════6═══o═══*═══════*═══o
          1  ║ ·   ·   ↗   ·  Uma  ·   ↙  Leo  ↗   ↖   ↗   ↖ ║
            10       /               /       /       X       10
          2  ║ ↖   ↗   ·   ·   ·   ↙   ·  Cal  ·   ↗   ↖  EVE║
     navy    ║   X               /       /       /       \\   ║  gold
          3  ║Gus  ↖   ·  Raj  ↙  ( ) Jon  ·  (↗) Max SUE  ↖ ║
             *       \\       /       /                       *
          4  ║ ↖  IVY  ↖   ↙   ·   ↗   ·  Fay  ·   ·   ·   ↗ ║
             o   \\       X       /                       /   o
          5  ║ ·   ↖   ↙   ↖   ↗   ·  KIM OLI  ·   ·   ↗   · ║
             ║       X       X                       /       ║
          6  ║ ·  (↙)  ↖   ↗   ↖  Ned  ·  Tom  ·   ↗   ·  ( )║
     rust    ║   /       X       \\               /           ║  pink
          7  ║Pip  ·   ↗   ↖  BEN  ↖  [G]  ·   ↗  DOT Hal  · ║
             *       /       \\       X       /               6
          8  ║ ↖   ↗   ·   ·   ↖   ↗   ↖   ↗   ·   ·   ·  Ann║
             o═══*═══════════o═══*═══════*═══o═══════════5═══o
                   lime            plum            teal
      1  out by green from k1, in by plum at e8 nw (mirrored)
      2  out by navy from a4, in by gold at l3 nw
      3  out by green from j1, in by plum at h8 ne (mirrored)
      4  out by gold from l4, in by navy at a3 ne
      5  out by red from c1, in by teal at l8 ne
      6  out by pink from l8, in by blue at g1 sw (mirrored)
      7  out by rust from a7, in by lime at a8 nw
      8  out by rust from a8, in by lime at b8 ne
      9  out by green from i1, in by plum at g8 nw (mirrored)
     10  out by navy from a2, in by gold at l1 nw
     11  out by green from l1, in by plum at f8 ne (mirrored)

    GOAL! The ball wraps around the world 11 times, and rolls in.

    The joins were:
      red and teal, plain        (you had it)
      blue and pink, mirrored    (you had it)
      green and plum, mirrored   (you had it)
      gold and navy, plain       (you had it)
      lime and rust, plain       (you had it)

    You used 0 practice kicks and 0 hints. The coach needs 3 kicks here.
    """
}

test "giving up shows the answer, on the field with the largest number" {
  moves = "quit; hint"
  expect session("--level large --field 18446744073709551615", moves) == """
                    red            blue            green
               a   b   c   d   e   f   g   h   i   j   k   l
             o═══════════2═══o═══════════2═══o═══1═══════════o
          1  ║ ·   ·  Raj  ·  Kim  ·   ·   ↘   ↗   ·   ·  Fay║
             ║       /                       X               4
          2  ║ ·   ↗   ·   ·  Uma  ·   ·   ↗   ↘   ·   ·   ↗ ║
     navy    ║   /                       /       \\       /   ║  gold
          3  ║ ↗  [G] LEO  ·   ·  BEN  ↗  HAL  ·   ↘   ↗   · ║
             1       \\               /               X       ║
          4  ║Pip  ·   ↖   ·  ( )  ↗  Sue  ·   ·   ↗   ↘   · ║
             o           \\       /               /       \\   o
          5  ║ ·   ·  Jon Tom (↗)  ·   ·  Dot  ↗   ·  Ann  ↘ ║
             ║               \\               /               3
          6  ║( )  ·   ·   ·  Max  ·   ·   ↗   ·  IVY ( ) NED║
     rust    ║                   \\       /                   ║  pink
          7  ║ ·   ·   ·   ·   ·   ↖   ↗   ·   ·   ·   ·  CAL║
             ║                       X                       5
          8  ║OLI  ·   ·   ·   ·   ↗   ↖   ·  Eve  ·   ·  Gus║
             o═══════════════o═══3═══════5═══o═══════════4═══o
                   lime            plum            teal
      1  out by green from i1, in by navy at a3 ne (mirrored)
      2  out by red from c1, in by blue at h1 se (mirrored)
      3  out by pink from l5, in by plum at f8 ne
      4  out by gold from l2, in by teal at l8 ne (mirrored)
      5  out by pink from l8, in by plum at g8 nw

    This shot would have scored: e5 ne.

    The joins were:
      red and blue, mirrored     (not noted)
      green and navy, mirrored   (not noted)
      gold and teal, mirrored    (not noted)
      pink and plum, plain       (not noted)
      lime and rust, plain       (not noted)
    """
}
