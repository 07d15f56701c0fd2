// The club's book of glazes, which any member can add to.
import calls { Edit, Seen }
import fields
import unicode
import server/backend { Tx, User }
import ../share/names
import ../share/scores { Score }
import ./access
import ./account
import ./plain
import ./rows { Glaze, Swatch }
import ./shelf { PotCard, Shelf }
import ./state { State }

pub type GlazeDetails = rows.GlazeDetails

pub data ListedGlaze {
  key id: Text,
  name: Text,
  swatch: Swatch,
  author: Text,
  pot_count: Int,
  score: Score?,  // of the pots that wear it alone
}

pub ListedGlaze is fields.Fields

spec fn ListedGlaze.is_true_to(self, db: State) -> Bool {
  alone = db.pots.entries().filter(((_, pot)) => pot.details.glaze_ids == [@id])
  @pot_count == db.pots.entries().count(((_, pot)) => pot.details.glaze_ids.has(@id))
    and @score == plain.average(plain.scores_of(db, alone))
}

export query list(user: User, db: State) -> List<ListedGlaze> {
  claim if succeeds {
    every line in result { line.is_true_to(db) }
  }

  claim succeeds == (user.role >= 1)
  claim if succeeds {
    every (id, _) in db.glazes.entries() {
      any line in result { line.id == id }
    }
  }

  member = access.member(user)
  pots = Shelf(db, member)
  (counts, alone) = (pots.pot_counts_by_glaze(), pots.tallies(pot => pot.only_glaze()))
  listed = access.glazes(db, member).map((id, glaze) => ListedGlaze {
    id,
    name: glaze.details.name,
    swatch: glaze.details.swatch,
    author: account.name_of(db, glaze.author_id),
    pot_count: counts.get(id) else 0,
    score: alone.get(id)?.score(),
  })

  prove every line in listed { line.is_true_to(db) }
  prove every (id, _) in db.glazes.entries() {
    any line in listed { line.id == id }
  }

  by_name(listed)
}

fn by_name(listed: [ListedGlaze]) -> List<ListedGlaze> {
  claim is_permutation(result, listed)

  listed.sorted_by(glaze => unicode.name_key(glaze.name))
}

pub data GlazePage {
  details: GlazeDetails,
  author: Text,
  pots: List<PotCard>,
  may_edit: Bool,
  is_name_fixed: Bool,
  is_recipe_fixed: Bool,
  is_recipe_fixed_once_written: Bool,
}

export query one(user: User, db: State, id: Text) -> GlazePage {
  claim if succeeds {
    shelf.are_cards_of(result.pots, db, pot => pot.details.glaze_ids.has(id))
  }

  member = access.member(user)
  glaze = access.glaze(db, member, id)
  GlazePage {
    details: glaze.details,
    author: account.name_of(db, glaze.author_id),
    pots: Shelf(db, member).cards(pot => pot.details.glaze_ids.has(id)),
    may_edit: member.may_change(glaze.author_id),
    is_name_fixed: not access.may_rename_glaze(db, member, id),
    is_recipe_fixed: not access.may_change_recipe(db, member, id, glaze),
    is_recipe_fixed_once_written: not access.may_change_written_recipe(db, member, id),
  }
}

export mutation add(edit db: State, edit tx: Tx, details: GlazeDetails) -> Text {
  caller = access.caller(tx)
  names.check_can_be_read(details.name)
  check_name_is_free(db, details.name)
  id = tx.new_id()
  db.glazes.insert(id, Glaze { author_id: caller.actor.id, details })
  id
}

export mutation correct(
  edit db: State,
  edit tx: Tx,
  id: Text,
  change: Edit<GlazeDetails>,
) -> GlazeDetails {
  caller = access.caller(tx)
  saved = access.glaze_to_change(db, caller, id)
  details = change.over(saved.details)
  if details.name != saved.details.name { names.check_can_be_read(details.name) }
  if names.key(details.name) != names.key(saved.details.name) {
    if not access.may_rename_glaze(db, caller, id) {
      fail calls.forbidden("A rated pot wears this glaze, so only a kiln leader can rename it.")
    }

    check_name_is_free(db, details.name)
  }

  if details.recipe != saved.details.recipe
      and not access.may_change_recipe(db, caller, id, saved) {
    fail calls.forbidden("Pots already wear this recipe. Make a variation of it instead.")
  }

  db.glazes.put(id, Glaze { ..saved, details })
  details
}

export mutation remove(edit db: State, edit tx: Tx, id: Text, seen: Seen<GlazeDetails>) {
  seen.check_unchanged(access.glaze_to_change(db, access.caller(tx), id).details)
  if db.glaze_has_pots(id) {
    fail calls.invalid("Pots wear this glaze, so it stays in the book.")
  }

  db.glazes.remove(id)
}

// A glaze that was entered twice would have its pots split between the two, and never compared.
fn check_name_is_free(db: State, name: Str) {
  if db.glazes.count_by(it => it.name, names.key(name)) > 0 {
    fail calls.invalid("The club already has a glaze of that name.", field: "name")
  }
}
