// What the server saves, and the rules that it follows. Rows are held in memory, and each change is
// synced to a log on disk before the reply is sent.
import server/backend_uploads { SavedFile }
import server/members
import server/private_rows { Private }
import server/saved_state
import server/store
import ../share/names
import ./club_rules
import ./roles { Actor, Role }
import ./rows {
  Firing, FiringIndexes, Glaze, GlazeIndexes, Ingredient, Pot, PotIndexes, Rating, UserName,
}

pub type State {
  // By user id. Members know each other by these, and not by their email addresses.
  pub names: store.Table<Text, UserName> = store.Table(),

  // These three are by id, which is the order that they were added in.
  pub firings: store.Table<Text, Firing, store.InMemory, FiringIndexes> = store.Table(),
  pub glazes: store.Table<Text, Glaze, store.InMemory, GlazeIndexes> = store.Table(),
  pub pots: store.Table<Text, Pot, store.InMemory, PotIndexes> = store.Table(),

  // By the pot's id and then the rater's. Only access.stet can look inside one.
  pub ratings: store.Table<(Text, Text), Private<Rating>> = store.Table(),
}

pub State is store.Tables

// The rules and the code both ask these four, so each claims what it means in terms of the rows.
pub fn State.firing_has_pots(self, id: Str) -> Bool {
  claim result == any pot_id: Text {
    @pots.row(pot_id) is some(pot) and pot.details.firing_id == id
  }

  @pots.count_by(it => it.firing, id) > 0
}

pub fn State.glaze_has_pots(self, id: Str) -> Bool {
  claim result == any pot_id: Text {
    @pots.row(pot_id) is some(pot) and pot.details.glaze_ids.has(id)
  }

  @pots.count_by(it => it.glaze, id) > 0
}

pub fn State.is_rated(self, pot_id: Str) -> Bool {
  claim result == any key: (Text, Text) { key.0 == pot_id and @ratings.row(key) is not none }

  @ratings.count_under(pot_id) > 0
}

pub fn State.glaze_has_rated_pots(self, id: Str) -> Bool {
  claim result == any pot_id: Text {
    @pots.row(pot_id) is some(pot) and pot.details.glaze_ids.has(id) and @has_rating_of(pot_id)
  }

  @pots.all_with_key(it => it.glaze, id).keys().any(pot_id => @is_rated(pot_id))
}

pub const database = saved_state.Database<State>.new()

// Users sign in with an email address that they've shown is theirs. Their session is in a cookie.
pub const store_options: saved_state.Options = saved_state.Options {
  members: members.Options {
    token_transport: :cookie,
    names: :confirmed_emails,
    // So that an admin who leaves can be removed by another. Any admin can then demote or disable
    // the rest.
    top_role: Role.admin.rank(),
  },
}

pub State is saved_state.Stored {
  keeps_members = true
  keeps_jobs = true
  keeps_files = true
  staff_role = Role.leader.rank()  // The lowest rank for an export that takes `Staff`.

  // This runs after every change, whichever mutation, job or sign-up made it. If a rule is broken,
  // nothing is saved. Each `proved require` has `stet prove` show that no mutation breaks its rule.
  fn rules(before: State, after: State, edit tx: saved_state.Tx) {
    // A new table won't compile until it's listed here, which is the time to give it a rule.
    State { names: _, firings: _, glazes: _, pots: _, ratings: _ } = after
    actor = Actor { id: tx.user_id, rank: tx.role }

    kept_names = tx.keeps_rule(
      "only a kiln leader can set someone else's name",
      club_rules.names_are_own(before, after, actor),
    )
    proved require kept_names

    kept_readable = tx.keeps_rule(
      "no person, firing, glaze or pot is given a name with nothing to read",
      club_rules.new_names_can_be_read(before, after),
    )
    proved require kept_readable

    kept_firings = tx.keeps_rule(
      "only a kiln leader records, corrects or removes a firing",
      club_rules.firings_are_by_leaders(before, after, actor),
    )
    proved require kept_firings

    kept_dates = tx.keeps_rule(
      "a firing isn't recorded before its day has come",
      club_rules.firings_have_happened(before, after, tx.now),
    )
    proved require kept_dates

    kept_years = tx.keeps_rule(
      "a firing isn't recorded or corrected with a day before 1950",
      club_rules.firings_are_since_1950(before, after),
    )
    proved require kept_years

    kept_firing_names = tx.keeps_rule(
      "a firing isn't given the day and the name of another",
      club_rules.firing_names_are_free(before, after),
    )
    proved require kept_firing_names

    kept_glaze_names = tx.keeps_rule(
      "a glaze isn't given the name of another",
      club_rules.glaze_names_are_free(before, after),
    )
    proved require kept_glaze_names

    kept_glazes = tx.keeps_rule(
      "a glaze stays in its author's name, and only they or a kiln leader can change it",
      club_rules.glazes_are_own(before, after, actor),
    )
    proved require kept_glazes

    kept_recipes = tx.keeps_rule(
      "while a pot wears a glaze, only a kiln leader can correct its recipe",
      club_rules.fired_recipes_stay(before, after, actor),
    )
    proved require kept_recipes

    kept_rated_names = tx.keeps_rule(
      "while a rated pot wears a glaze, only a kiln leader can rename it",
      club_rules.rated_glazes_keep_names(before, after, actor),
    )
    proved require kept_rated_names

    kept_pots = tx.keeps_rule(
      "only a kiln leader changes someone else's pot, or puts one in their name",
      club_rules.pots_are_own(before, after, actor),
    )
    proved require kept_pots

    kept_potters = tx.keeps_rule(
      "a pot only becomes a member's",
      club_rules.new_potters_are_members(before, after, actor, tx.members),
    )
    proved require kept_potters

    kept_rated_potters = tx.keeps_rule(
      "while a pot is rated, nobody changes its potter",
      club_rules.rated_pots_keep_potters(before, after),
    )
    proved require kept_rated_potters

    kept_rated_glazes = tx.keeps_rule(
      "while a pot is rated, only a kiln leader can change its glazes",
      club_rules.rated_pots_keep_glazes(before, after, actor),
    )
    proved require kept_rated_glazes

    kept_rated_firings = tx.keeps_rule(
      "while a pot is rated, only a kiln leader can change its firing",
      club_rules.rated_pots_keep_firings(before, after, actor),
    )
    proved require kept_rated_firings

    kept_rated_photos = tx.keeps_rule(
      "while a pot is rated, only a kiln leader can replace or remove its photo",
      club_rules.rated_pots_keep_photos(before, after, actor),
    )
    proved require kept_rated_photos

    kept_ratings = tx.keeps_rule(
      "only its rater can change a rating, unless a kiln leader removes the pot",
      club_rules.ratings_are_own(before, after, actor),
    )
    proved require kept_ratings

    // The rules each look at a few changed rows. This shows that together they leave no way round.
    if not tx.skips_proof {
      proved require if before.has_only_fair_ratings() { after.has_only_fair_ratings() }
      proved require if before.has_no_stray_pots() { after.has_no_stray_pots() }
      proved require actor.is_leader() or keeps_potters(before, after, actor.id)
      proved require actor.is_leader() or keeps_rated_recipes(before, after)
      proved require actor.is_leader() or keeps_rated_evidence(before, after)
    }
  }

  // These are proved too, and a release also tests them on the rows that it starts with.
  fn invariants(before: State, after: State, edit checks: saved_state.Checks) {
    kept_sources = checks.keeps_rule(
      "every pot has a firing and its glazes",
      club_rules.pots_have_firings(before, after) and club_rules.pots_have_glazes(before, after),
    )
    proved require kept_sources

    kept_fair = checks.keeps_rule(
      "every rating is of someone else's pot",
      club_rules.ratings_are_of_others_pots(before, after),
    )
    proved require kept_fair
  }
}

spec fn State.has_only_fair_ratings(self) -> Bool {
  every key: (Text, Text) {
    if @ratings.row(key) is not none { @pots.row(key.0) is some(pot) and pot.potter_id != key.1 }
  }
}

pub spec fn State.has_no_stray_pots(self) -> Bool {
  every id: Text {
    if @pots.row(id) is some(pot) {
      @firings.row(pot.details.firing_id) is not none
        and every glaze_id in pot.details.glaze_ids { @glazes.row(glaze_id) is not none }
    }
  }
}

// Nobody gains a pot or loses one by this member's change, apart from their adding or removing
// their own.
spec fn keeps_potters(before: State, after: State, member_id: Text) -> Bool {
  every id: Text {
    match (before.pots.row(id)?.potter_id, after.pots.row(id)?.potter_id) {
      (some(was), some(now)) => now == was
      (some(potter_id), none) | (none, some(potter_id)) => potter_id == member_id
      (none, none) => true
    }
  }
}

pub proof fn new_club_is_fair() { claim State {}.has_only_fair_ratings() }
pub proof fn new_club_has_no_stray_pots() { claim State {}.has_no_stray_pots() }

pub spec fn State.has_rating_of(self, pot_id: Str) -> Bool {
  any key: (Text, Text) { key.0 == pot_id and @ratings.row(key) is not none }
}

spec fn State.has_recipe(self, pot_id: Str, glaze_id: Text, recipe: [Ingredient]) -> Bool {
  @pots.row(pot_id) is some(pot)
    and pot.details.glaze_ids.has(glaze_id)
    and @glazes.row(glaze_id) is some(glaze)
    and glaze.details.recipe == recipe
}

// A recipe that was left empty can still be filled in.
spec fn keeps_rated_recipes(before: State, after: State) -> Bool {
  every key: (Text, Text) {
    every glaze_id: Text {
      if before.ratings.row(key) is not none
          and before.pots.row(key.0) is some(pot)
          and pot.details.glaze_ids.has(glaze_id)
          and before.glazes.row(glaze_id) is some(glaze) {
        glaze.details.recipe.is_empty() or after.has_recipe(key.0, glaze_id, glaze.details.recipe)
      }
    }
  }
}

// However many changes members make, a pot keeps each recipe for as long as it stays rated.
// `State.rules` proves the first `require` of each change that isn't a kiln leader's.
pub proof fn no_series_of_changes_swaps_a_recipe(
  history: [State],
  pot_id: Text,
  glaze_id: Text,
  recipe: [Ingredient],
  last: Int,
) {
  require every i in 1..history.size { keeps_rated_recipes(history[i - 1], history[i]) }
  require every db in history { db.has_rating_of(pot_id) }
  require 0 <= last < history.size,
    not recipe.is_empty(),
    history[0].has_recipe(pot_id, glaze_id, recipe)

  claim history[last].has_recipe(pot_id, glaze_id, recipe)

  if last > 0 {
    no_series_of_changes_swaps_a_recipe(history, pot_id, glaze_id, recipe, last - 1)
  }
}

// What a pot was rated as, with the name of one of its glazes.
data Evidence { firing_id: Text, glaze_ids: List<Text>, glaze_name: Text, photo: SavedFile? }

spec fn State.evidence(self, pot_id: Str, glaze_id: Text) -> Evidence? {
  pot = try @pots.row(pot_id)
  if not pot.details.glaze_ids.has(glaze_id) { return none }
  glaze = try @glazes.row(glaze_id)
  Evidence {
    firing_id: pot.details.firing_id,
    glaze_ids: pot.details.glaze_ids,
    glaze_name: glaze.details.name,
    photo: pot.photo,
  }
}

// A respelling that reads the same is no change, and a pot that has no photo can be given one.
spec fn Evidence.is_kept_by(self, later: Evidence) -> Bool {
  later.firing_id == @firing_id
    and every id: Text { later.glaze_ids.has(id) == @glaze_ids.has(id) }
    and (later.glaze_name == @glaze_name or names.key(later.glaze_name) == names.key(@glaze_name))
    and (@photo is none or identical(later.photo, @photo))
}

spec fn keeps_rated_evidence(before: State, after: State) -> Bool {
  every key: (Text, Text) {
    every glaze_id: Text {
      if before.ratings.row(key) is not none and before.evidence(key.0, glaze_id) is some(was) {
        after.evidence(key.0, glaze_id) is some(now) and was.is_kept_by(now)
      }
    }
  }
}

// The same for the rest of what a pot was rated as.
pub proof fn no_series_of_changes_alters_evidence(
  history: [State],
  pot_id: Text,
  glaze_id: Text,
  first: Evidence,
  last: Int,
) {
  require every i in 1..history.size { keeps_rated_evidence(history[i - 1], history[i]) }
  require every db in history { db.has_rating_of(pot_id) }
  require 0 <= last < history.size, history[0].evidence(pot_id, glaze_id) == first

  // The index of names has worked out each of these keys, but a proof can't tell that.
  require every db in history {
    if db.evidence(pot_id, glaze_id) is some(it) { names.key(it.glaze_name) returns _ }
  }

  claim history[last].evidence(pot_id, glaze_id) is some(now) and first.is_kept_by(now)

  if last > 0 {
    no_series_of_changes_alters_evidence(history, pot_id, glaze_id, first, last - 1)
  }
}
