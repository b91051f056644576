import ./joins { Twist }

test "the help and the legend fit in 80 columns" {
  text = "{help(:large)}\n{legend}"
  expect text.lines().all(line => line.char_count() <= 80)
}

test "a hint about a join names both of its edges, and its twist" {
  (twist, word) = each((Twist.plain, "plain"), (Twist.mirrored, "mirrored"))
  link = Link { partner: 9, twist }
  expect hint(:ruled_out(6, link, [1, 3]))
    == "Coach: Kicks 1 and 3 rule out plum and navy, {word}. Try: unjoin plum"
  expect hint(:certain(6, link, [1, 3]))
    == "Coach: Kicks 1 and 3 leave plum only one choice. Try: join plum navy {word}"
}

test "a hint lists its kicks in plain English" {
  link = Link { partner: 1, twist: :plain }
  expect hint(:ruled_out(0, link, [2000])).starts_with("Coach: Kick 2000 rules out red")
  expect hint(:certain(0, link, [1, 2, 5, 10]))
    .starts_with("Coach: Kicks 1, 2, 5 and 10 leave red only")
}
