// The tests behind `State.rules`. Each says whether one change, from `before` to `after`, keeps to
// a rule.
import time
import ./roles { Actor }
import ./state { State }

pub fn names_are_own(before: State, after: State, actor: Actor) -> Bool {
  actor.is_leader() or after.names.all_changes(before.names, (id, _, _) => id == actor.id)
}

// ## Firings

pub fn firings_are_by_leaders(before: State, after: State, actor: Actor) -> Bool {
  after.firings.all_changes(before.firings, (_, _, _) => actor.is_leader())
}

pub fn firings_have_happened(before: State, after: State, now: Moment) -> Bool {
  after.firings.all_new_values(before.firings, it => it.details.date, day => has_begun(day, now))
}

// The server doesn't know the club's time zone, so this goes by the earliest, which is UTC+14.
pub fn has_begun(day: time.Date, now: Moment) -> Bool { day.start_of_day() <= now + 14h }
