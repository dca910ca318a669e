// The runner for the timed scripts, here and in slow/. It has no main, so it isn't a script itself.

import tasks

pub type Runner { limits: tasks.Limits, has_failed: Bool = false }

// The limits are for each case by itself.
pub fn Runner.new(take limits: tasks.Limits) -> Runner { Runner { limits } }

// Runs one case, and prints its time, or why it failed. A failure doesn't stop the later cases.
pub fn Runner.check<E: Copy + Shown>(
  edit self,
  label: Str,
  is_right: concurrent fn() -> Bool fails E,
) {
  start = Clock.monotonic()
  was_right = tasks.isolated(@limits, () => is_right()) catch failure {
    return @report_failure(label, "{failure}")
  }

  if not was_right { return @report_failure(label, "wrong answer") }
  Console.print("{label}: {(Clock.monotonic() - start).ms()} ms")
}

pub fn Runner.exit_code(self) -> u8 {
  if @has_failed { 1 } else { 0 }
}

fn Runner.report_failure(edit self, label: Str, reason: Str) {
  Console.print("{label}: FAILED: {reason}")
  @has_failed = true
}
