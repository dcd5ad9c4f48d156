// How the scripts in test/ time their work, limit it and report it.
import tasks

// Returns the work's result, and how long it took.
pub fn timed<T, E>(work: fn() -> T fails E) -> (T, Duration) fails E {
  start = Clock.monotonic()
  value = work()
  (value, Clock.monotonic() - start)
}

// Does the work, and prints how long it took. Returns false, and prints why, if the work fails,
// panics or goes over a limit.
pub fn passes_within<E: Copy + Shown>(
  limits: tasks.Limits,
  title: Str,
  work: concurrent fn() fails E,
) -> Bool {
  (_, time) = timed(() => tasks.isolated(limits, work)) catch e {
    Console.print("{title}: FAILED: {e}")
    return false
  }

  Console.print("{title}: {time}")
  true
}

pub fn exit_code(results: [Bool]) -> u8 {
  if results.has(false) { 1 } else { 0 }
}

// Returns true if the script's arguments name this case, or it has none.
pub fn is_wanted(case: Str) -> Bool {
  wanted = Env.args()
  wanted.is_empty() or wanted.any(name => name == case)
}
