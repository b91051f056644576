// Tests `help`.
import ../game { sample_game, say }

test "the help gives every command, and explains the marks in a drawing" {
  var game = sample_game()
  expect say(edit game, "help") == """
    Each colored edge is secretly joined to one other, so the ball never goes out.
    Through a plain join, a ball that leaves near the post on its left comes back in
    near the post on its left. A mirrored join swaps left and right. A ball that
    hits a post bounces straight back. Work out the joins, then score with one shot.

      kick c3 ne      Practice from any square: n, ne, e, se, s, sw, w or nw. The
                      ball rolls 9 squares, and nobody stops it. You hear who it
                      passes and where it stops.
      follow 2        Kick the ball on from where practice kick 2 stopped, once
                      your kicks show which way it was rolling.
      join red blue   Note a join that you believe in. Add "mirrored" for a twist.
      unjoin red      Take one back.
      replay 2        Roll practice kick 2 again, going by your own joins.
      check           See which of your practice kicks your joins explain.
      plan c3 ne      Draw a shot from any square, going by your own joins. A kick
                      can be retraced backward, so try planning from the goal.
      shoot c3 ne     Take your one shot, from a ( ) spot. The ball rolls until it
                      scores, meets a defender or has gone all the way around.
      hint            Ask the coach, who knows only what your kicks have shown.
      map             See the playground and all that you've learned.
      help, quit      Read this again, or give up and see the answer.

    In a drawing, matching numbers mark where the ball left and came back. Where
    a path meets itself you'll see + or X, or * on an edge.
    """
}
