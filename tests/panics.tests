import runtime
import sim
import tasks

// Returns why a misuse stopped the program.
pub fn panic_of(misuse: concurrent fn()) -> Text {
  sim.allow_panics(1)
  tasks.isolated(() => misuse()) catch _ { return runtime.last_stop()?.message else "no message" }
  "no panic"
}
