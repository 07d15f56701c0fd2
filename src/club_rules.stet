// The tests behind `State.rules`. Each says whether one change, from `before` to `after`, keeps to
// a rule.
import time
import server/members { Members }
import server/store
import ../share/groups { are_same_glazes }
import ../share/names
import ./roles { Actor }
import ./rows { Pot }
import ./state { State }

pub fn names_are_own(before: State, after: State, actor: Actor) -> Bool {
  actor.is_leader() or after.names.all_changes(before.names, (id, _, _) => id == actor.id)
}

// This tests only new and changed names. It's not a `where`, since a club that has already saved an
// unreadable one has to be able to start.
pub fn new_names_can_be_read(before: State, after: State) -> Bool {
  are_readable(before.names, after.names, it => it)
    and are_readable(before.firings, after.firings, it => it.details.name)
    and are_readable(before.glazes, after.glazes, it => it.details.name)
    and are_readable(before.pots, after.pots, it => it.details.name)
}

inline fn are_readable<Row: Copy + Equal + Owned, By: store.Indexes<Text, Row>>(
  before: store.Table<Text, Row, store.InMemory, By>,
  after: store.Table<Text, Row, store.InMemory, By>,
  name_of: readonly fn(Row) -> Text,
) -> Bool {
  after.all_new_values(before, name_of, name => not names.is_unreadable(name))
}

// An owner is none before their row is added, and after it's removed.
fn respects_owner(old_owner: Text?, new_owner: Text?, actor: Actor) -> Bool {
  owner = old_owner else return actor.is_member() and new_owner == actor.id
  may_change = actor.is_leader() or (actor.is_member() and owner == actor.id)
  may_change and (new_owner is none or new_owner == owner)
}

// ## Firings

pub fn firings_are_by_leaders(before: State, after: State, actor: Actor) -> Bool {
  after.firings.all_changes(before.firings, (_, _, _) => actor.is_leader())
}

pub fn firings_have_happened(before: State, after: State, now: Moment) -> Bool {
  after.firings.all_new_values(before.firings, it => it.details.date, day => has_begun(day, now))
}

// The server doesn't know the club's time zone, so this goes by the earliest, which is UTC+14.
pub fn has_begun(day: time.Date, now: Moment) -> Bool {
  // The rule and the code both ask this, so the claim works it out again, in hours since 1970.
  claim result == (24 * day.day_number() - 14 <= now.ms().floor_div(3_600_000))

  day.start_of_day() <= now + 14h
}

// This tests any firing that's changed, so a correction has to mend its day. It's not a `where` or
// an invariant, since a club that has already saved an earlier one has to be able to start.
pub fn firings_are_since_1950(before: State, after: State) -> Bool {
  after.firings.all_changes(before.firings, (_, _, firing) => {
    firing is not some(saved) or saved.details.date.year >= 1950
  })
}

// This and `glaze_names_are_free` test only new names. A unique index would test the saved ones
// too, and keep the server from starting if two of those read the same.
pub fn firing_names_are_free(before: State, after: State) -> Bool {
  after.firings.all_new_values(
    before.firings,
    it => it.details.day_and_name(),
    key => after.firings.count_by(it => it.day_and_name, key) <= 1,
  )
}

// ## Glazes

pub fn glaze_names_are_free(before: State, after: State) -> Bool {
  after.glazes.all_new_values(
    before.glazes,
    it => names.key(it.details.name),
    key => after.glazes.count_by(it => it.name, key) <= 1,
  )
}

pub fn glazes_are_own(before: State, after: State, actor: Actor) -> Bool {
  after.glazes.all_changes(before.glazes, (_, old_glaze, new_glaze) => {
    respects_owner(old_glaze?.author_id, new_glaze?.author_id, actor)
  })
}

pub fn fired_recipes_stay(before: State, after: State, actor: Actor) -> Bool {
  after.glazes.all_changes(before.glazes, (id, old_glaze, new_glaze) => {
    (some(was), some(now)) = (old_glaze, new_glaze) else return true
    is_settled = after.glaze_has_pots(id) and not was.details.recipe.is_empty()
    now.details.recipe == was.details.recipe or not is_settled or actor.is_leader()
  })
}

pub fn rated_glazes_keep_names(before: State, after: State, actor: Actor) -> Bool {
  after.glazes.all_changes(before.glazes, (id, old_glaze, new_glaze) => {
    (some(was), some(now)) = (old_glaze, new_glaze) else return true
    names.key(now.details.name) == names.key(was.details.name)
      or not after.glaze_has_rated_pots(id)
      or actor.is_leader()
  })
}

// ## Pots

pub fn pots_are_own(before: State, after: State, actor: Actor) -> Bool {
  after.pots.all_changes(before.pots, (_, old_pot, new_pot) => {
    actor.is_leader() or respects_owner(old_pot?.potter_id, new_pot?.potter_id, actor)
  })
}

// This tests only a pot's new potter, so one who has since left the club keeps their pots.
pub fn new_potters_are_members(
  before: State,
  after: State,
  actor: Actor,
  accounts: Members,
) -> Bool {
  after.pots.all_new_values(
    before.pots,
    it => it.potter_id,
    id => {
      if id == actor.id { return actor.is_member() }
      accounts.get(id) is some(account) and roles.is_active_member(account)
    },
  )
}

// Whether `is_kept` is true of each rated pot that has been edited, as it was and as it is now.
inline fn rated_pots_keep(before: State, after: State, is_kept: fn(Pot, Pot) -> Bool) -> Bool {
  after.pots.all_changes(before.pots, (id, old_pot, new_pot) => {
    (some(was), some(now)) = (old_pot, new_pot) else return true
    is_kept(was, now) or not before.is_rated(id)
  })
}

pub fn rated_pots_keep_potters(before: State, after: State) -> Bool {
  rated_pots_keep(before, after, (was, now) => now.potter_id == was.potter_id)
}

// `fired_recipes_stay` holds a recipe still under its pots, and this holds the pots still over it.
pub fn rated_pots_keep_glazes(before: State, after: State, actor: Actor) -> Bool {
  actor.is_leader()
    or rated_pots_keep(
      before,
      after,
      (was, now) => are_same_glazes(now.details.glaze_ids, was.details.glaze_ids),
    )
}

pub fn rated_pots_keep_firings(before: State, after: State, actor: Actor) -> Bool {
  actor.is_leader()
    or rated_pots_keep(before, after, (was, now) => now.details.firing_id == was.details.firing_id)
}

pub fn rated_pots_keep_photos(before: State, after: State, actor: Actor) -> Bool {
  actor.is_leader()
    or rated_pots_keep(before, after, (was, now) => was.photo is none or now.photo == was.photo)
}

// A reference can be broken from either end, so this and the next each test both.
pub fn pots_have_firings(before: State, after: State) -> Bool {
  after.pots.all_new_values(before.pots, it => it.details.firing_id, id => after.firings.has(id))
    and after.firings.all_changes(before.firings, (id, _, firing) => {
      firing is not none or not after.firing_has_pots(id)
    })
}

pub fn pots_have_glazes(before: State, after: State) -> Bool {
  after.pots.all_new_values(
    before.pots,
    it => it.details.glaze_ids,
    ids => ids.all(id => after.glazes.has(id)),
  )
    and after.glazes.all_changes(before.glazes, (id, _, glaze) => {
      glaze is not none or not after.glaze_has_pots(id)
    })
}

// ## Ratings

// A pot can't go without its ratings, so this also keeps a potter from removing a rated one.
pub fn ratings_are_own(before: State, after: State, actor: Actor) -> Bool {
  after.ratings.all_changes(before.ratings, (key, _, rating) => {
    (pot_id, rater_id) = key
    goes_with_pot = rating is none and actor.is_leader() and not after.pots.has(pot_id)
    goes_with_pot or (actor.is_member() and rater_id == actor.id)
  })
}

// A pot can't be handed to one of its raters either, because of `rated_pots_keep_potters`.
pub fn ratings_are_of_others_pots(before: State, after: State) -> Bool {
  are_of_others = after.ratings.all_changes(before.ratings, (key, _, rating) => {
    (pot_id, rater_id) = key
    rating is none or (after.pots.get(pot_id) is some(pot) and pot.potter_id != rater_id)
  })

  are_of_others
    and after.pots.all_changes(
      before.pots,
      (id, _, pot) => pot is not none or not after.is_rated(id),
    )
}
