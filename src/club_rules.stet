// The tests behind `State.rules`. Each says whether one change, from `before` to `after`, keeps to
// a rule.
import time
import ./roles { Actor }
import ./state { State }

pub fn names_are_own(before: State, after: State, actor: Actor) -> Bool {
  actor.is_leader() or after.names.all_changes(before.names, (id, _, _) => id == actor.id)
}

// An owner is none before their row is added, and after it's removed.
fn respects_owner(old_owner: Text?, new_owner: Text?, actor: Actor) -> Bool {
  owner = old_owner else return actor.is_member() and new_owner == actor.id
  may_change = actor.is_leader() or (actor.is_member() and owner == actor.id)
  may_change and (new_owner is none or new_owner == owner)
}

// ## Firings

pub fn firings_are_by_leaders(before: State, after: State, actor: Actor) -> Bool {
  after.firings.all_changes(before.firings, (_, _, _) => actor.is_leader())
}

pub fn firings_have_happened(before: State, after: State, now: Moment) -> Bool {
  after.firings.all_new_values(before.firings, it => it.details.date, day => has_begun(day, now))
}

// The server doesn't know the club's time zone, so this goes by the earliest, which is UTC+14.
pub fn has_begun(day: time.Date, now: Moment) -> Bool { day.start_of_day() <= now + 14h }

// ## Glazes

pub fn glazes_are_own(before: State, after: State, actor: Actor) -> Bool {
  after.glazes.all_changes(before.glazes, (_, old_glaze, new_glaze) => {
    respects_owner(old_glaze?.author_id, new_glaze?.author_id, actor)
  })
}
