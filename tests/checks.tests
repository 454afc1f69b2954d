import ./panics { panic_of }

test "a check panics if it's false, and only then" {
  expect panic_of(() => check(true)) == "no panic"
  expect panic_of(() => check(false)) == "the package gave a wrong answer"
}
