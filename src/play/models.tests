// The parts of the slow models that several commands' tests share. They're kept apart from the code
// that they check, however alike they look, so that one slip can't change both.
import ../grid { Level }

pub table expected_roll(level: Level) -> Int {
  :small  => 9
  :medium => 17
  :large  => 21
}
