// For programs that check their own answers, since only a test can use `expect`.

pub fn check(is_right: Bool) {
  if not is_right { panic("the package gave a wrong answer") }
}
