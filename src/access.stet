// Who may see and do what. Queries and mutations get their rows from these functions, and don't
// test the caller themselves.
import calls
import server/backend { Tx, User }
import server/members { Members }
import server/private_rows { Private }
import ../share/scores { Stars }
import ./plain
import ./roles { Actor }
import ./rows { Firing, Glaze, Pot, PotEntry, Rating }
import ./state { State }

// A caller who has been let in. Only this module can make one, so a query can't skip the test.
pub check Member { pub readonly actor: Actor }

pub fn member(user: User) -> Member { admit(Actor { id: user.id, rank: user.role }) }

// Whoever is making a change. A mutation goes by its Tx, since that's whom `State.rules` holds it
// to.
pub fn caller(tx: Tx) -> Member { admit(Actor { id: tx.user_id, rank: tx.role }) }

fn admit(take actor: Actor) -> Member {
  if not actor.is_member() { fail calls.forbidden("A kiln leader hasn't let you in yet.") }
  Member { actor }
}

// Whether they may change a pot or a glaze that's in `owner_id`'s name.
pub fn Member.may_change(self, owner_id: Str) -> Bool {
  @actor.id == owner_id or @actor.is_leader()
}

// ## Firings

pub fn firings(db: State, _: Member) -> Map<Text, Firing> { db.firings.all().to_map() }

pub fn firing(db: State, _: Member, id: Str) -> Firing {
  db.firings.get(id) else fail calls.not_found("That firing isn't in the log any more.")
}

pub fn check_keeps_log(member: Member) {
  if not member.actor.is_leader() {
    fail calls.forbidden("Only a kiln leader can change the log of firings.")
  }
}

// ## Glazes

pub fn glazes(db: State, _: Member) -> Map<Text, Glaze> { db.glazes.all().to_map() }

pub fn glaze(db: State, _: Member, id: Str) -> Glaze {
  db.glazes.get(id) else fail calls.not_found("That glaze isn't in the book any more.")
}

pub fn glaze_to_change(db: State, member: Member, id: Str) -> Glaze {
  saved = glaze(db, member, id)
  if not member.may_change(saved.author_id) {
    fail calls.forbidden("Only whoever added this glaze, or a kiln leader, can change it.")
  }

  saved
}

// If a recipe changed under its pots, "the same glaze" would no longer be the same.
pub fn may_change_recipe(db: State, member: Member, id: Str, saved: Glaze) -> Bool {
  saved.details.recipe.is_empty() or may_change_written_recipe(db, member, id)
}

pub fn may_change_written_recipe(db: State, member: Member, id: Str) -> Bool {
  member.actor.is_leader() or not db.glaze_has_pots(id)
}

// Otherwise an author could set a bad glaze aside, and start afresh under its name.
pub fn may_rename_glaze(db: State, member: Member, id: Str) -> Bool {
  member.actor.is_leader() or not db.glaze_has_rated_pots(id)
}

// ## Pots

pub fn pots(db: State, _: Member) -> List<(Text, Pot)> { db.pots.all().to_list() }

pub fn pot(db: State, _: Member, id: Str) -> Pot {
  db.pots.get(id) else fail calls.not_found("That pot isn't on the shelf any more.")
}

pub fn pot_to_change(db: State, member: Member, id: Str) -> Pot {
  saved = pot(db, member, id)
  if not member.may_change(saved.potter_id) {
    fail calls.forbidden("Only this pot's potter, or a kiln leader, can change it.")
  }

  saved
}

// A saved pot, as this member's form has it.
pub fn Member.entry_for(self, saved: Pot) -> PotEntry {
  potter_id = if @actor.is_leader() { some(saved.potter_id) } else { none }
  PotEntry { details: saved.details, potter_id }
}

// Whose pot it's to be. `present_id` is whose it is now, which for a new one is the caller's.
pub fn chosen_potter(accounts: Members, member: Member, present_id: Str, entry: PotEntry) -> Text {
  claim if succeeds { result == (entry.potter_id else present_id) }

  // The rules would hold if every choice were refused.
  claim if member.actor.rank >= 2 and entry.potter_id is some(id) {
    succeeds == (id == present_id or (accounts.get(id) is some(it) and roles.is_active_member(it)))
  }

  if entry.potter_id == present_id { return present_id }
  if not member.actor.is_leader() {
    if entry.potter_id is none { return present_id }
    fail calls.forbidden("Only a kiln leader can put a pot in someone else's name.")
  }

  if entry.potter_id is some(id)
      and accounts.get(id) is some(account)
      and roles.is_active_member(account) {
    return id
  }

  fail calls.invalid("Choose one of the club's members.", field: "potter_id")
}

// A pot can't go to someone who has rated it, and refusing only them would tell who they are.
pub fn may_change_potter(db: State, member: Member, pot_id: Str) -> Bool {
  member.actor.is_leader() and not db.is_rated(pot_id)
}

// A rated pot is evidence about other people's, so its potter can't quietly withdraw a failure.
pub fn may_remove_pot(db: State, member: Member, id: Str, saved: Pot) -> Bool {
  member.actor.is_leader() or (member.is_potter_of(saved) and not db.is_rated(id))
}

// Whether they may change its firing, its glazes or any photo that it has. Otherwise a potter could
// hide a failure in another firing, or move it off its glaze, rewrite the recipe, and move it back.
pub fn may_change_evidence(db: State, member: Member, pot_id: Str) -> Bool {
  member.actor.is_leader() or not db.is_rated(pot_id)
}

pub fn pot_to_change_photo(db: State, member: Member, id: Str) -> Pot {
  saved = pot_to_change(db, member, id)
  if saved.photo is not none and not may_change_evidence(db, member, id) {
    fail calls.forbidden(
      "This pot has been rated, so only a kiln leader can replace or remove its photo."
    )
  }

  saved
}

// Whether it's in their name today, whoever made it or entered it.
pub fn Member.is_potter_of(self, saved: Pot) -> Bool { saved.potter_id == @actor.id }

// ## Ratings
// Members rate their friends' work, and are only frank if nobody is told who gave what.

pub fn check_may_rate(db: State, member: Member, pot_id: Str) {
  // The rules would hold if every rating were refused, so this claims exactly when one is allowed.
  claim succeeds == (db.pots.row(pot_id) is some(saved) and saved.potter_id != member.actor.id)

  if member.is_potter_of(pot(db, member, pot_id)) {
    fail calls.forbidden("You can't rate your own pot.")
  }
}

pub fn own_rating(db: State, member: Member, pot_id: Str) -> Rating? {
  claim if result is not none {
    db.ratings.row((pot_id, member.actor.id))?.owner == member.actor.id
  }

  stored = try db.ratings.get((pot_id, member.actor.id))
  copy (try stored.read(private_rows.read_as(member.actor.id)))
}

// A pot's stars without their raters. They're sorted, since they're saved in the raters' order.
pub fn unsigned_stars(db: State, _: Member, pot_id: Str) -> List<Stars> {
  claim is_permutation(result, plain.stars(db, pot_id))
  claim every i in 1..result.size { result[i - 1] <= result[i] }

  stored_ratings(db, pot_id).map(((_, stored)) => stars_in(stored)).sorted()
}

fn stars_in(stored: Private<Rating>) -> Stars {
  claim result == plain.stars_in(stored)

  stored.read(private_rows.read_as(stored.owner))?.stars else panic("a row opens for its owner")
}

fn stored_ratings(db: State, pot_id: Str) -> List<((Text, Text), Private<Rating>)> {
  claim identical(result, db.ratings.entries().filter(((key, _)) => key.0 == pot_id))

  found = db.ratings.all().under(pot_id).to_list()

  // The walk and the filter have the same rows, and both are in the order of their keys.
  spec wanted = db.ratings.entries().filter(((key, _)) => key.0 == pot_id)
  prove every row in found { row.0.0 == pot_id }
  prove every row in found { db.ratings.entries().has(row) }
  prove every row in found { wanted.has(row) }
  prove every row in wanted { found.has(row) }
  prove found.strictly_sorted((a, b) => a.0 < b.0)
  prove db.ratings.entries().strictly_sorted((a, b) => a.0 < b.0)
  prove wanted.strictly_sorted((a, b) => a.0 < b.0)
  proof same_members_sorted(found, wanted, (a, b) => a.0 < b.0)
  found
}
