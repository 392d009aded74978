// How the scripts check an answer and time a call.

import enough { Bundle, Offer, Plan, Requirement }
import tasks

// An optimized build leaves the values out of a panic's message, so this logs it.
fn stop(reason: Str) -> never {
  Log.line("{reason}")
  panic("a check failed")
}

pub fn check(holds: Bool, what: Str) {
  if not holds { stop("wrong answer for {what}") }
}

// The limit is on CPU time, so other work on the machine hardly counts, and a slow call is stopped.
pub fn in_under<T: Owned + Copy>(limit: Duration, what: Str, call: fn() -> T) -> T {
  tasks.isolated(
    limits: tasks.Limits { cpu: :total(limit) },
    () => call(),
  ) catch tasks.StopReport(_) {
    stop("{what} was stopped, with a limit of {limit}")
  }
}

pub fn plan_in_under<K: Key + Copy + Owned + Shown>(
  limit: Duration,
  what: Str,
  jobs: [Requirement<K>],
  holdings: Bundle<K>,
  offers: [Offer<K>],
) -> Plan<K>? {
  in_under(limit, what, () => Plan.cheapest(jobs, holdings, offers) catch e { panic("{e}") })
}
