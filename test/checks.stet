// What the programs in this folder have in common. It has no main, so it isn't run by itself.

import hashlife { OverAllowance }

pub fn check(what: Str, holds: Bool) {
  if not holds { panic("wrong: {what}") }
  Console.print("ok: {what}")
}

// What's timed by this takes under 150 ms on an idle machine.
pub fn within_a_second<T, E>(what: Str, work: fn() -> T fails E) -> T fails E {
  start = Clock.monotonic()
  outcome = work()
  check("{what} takes under a second", Clock.monotonic() - start < 1s)
  outcome
}

// Says whether a call is refused for needing more than the default allowance, which is 1 GiB.
pub fn is_refused<E>(ask: fn() fails OverAllowance | E) -> Bool fails E {
  ask() catch OverAllowance(error) { return error.allowance == 1 << 30 }
  false
}
