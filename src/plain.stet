// What the saved rows say about each pot, for claims to compare the replies with. None of this
// runs, and it mustn't call the code that it judges, or one slip would change both.
import server/private_rows { Private }
import ../share/scores { Score, Stars }
import ./diagnosis { averages_under_three, RatedPot, Verdict }
import ./rows { Pot, PotDetails, Rating }
import ./state { State }

// ## Scores

// A row always opens for its owner, so the 1 is never used.
pub spec fn stars_in(stored: Private<Rating>) -> Stars {
  stored.read(private_rows.read_as(stored.owner))?.stars else 1
}

// The stars of each saved rating of a pot.
pub spec fn stars(db: State, pot_id: Str) -> [Stars] {
  db.ratings.entries().filter(((key, _)) => key.0 == pot_id).map(((_, stored)) => stars_in(stored))
}

// The nearest whole number of tenths, with a half going up.
pub spec fn mean(tenths: Int, count: Int) -> Score? {
  if count > 0 { Score.of((2 * tenths + count) / (2 * count)) } else { none }
}

pub spec fn score(db: State, pot_id: Str) -> Score? {
  opaque

  mean(10 * stars(db, pot_id).sum(), stars(db, pot_id).size)
}

pub spec fn scores_of(db: State, pots: [(Text, Pot)]) -> [Score] {
  pots.filter_map(((id, _)) => score(db, id))
}

pub spec fn average(scores: [Score]) -> Score? { mean(scores.sum(), scores.size) }

pub spec fn rated_pot(db: State, id: Text, pot: Pot) -> RatedPot? {
  RatedPot {
    id,
    firing_id: pot.details.firing_id,
    glaze_id: pot.details.glaze_id,
    score: try score(db, id),
  }
}

pub spec fn rated_pots(db: State) -> [RatedPot] {
  opaque

  db.pots.entries().filter_map(((id, pot)) => rated_pot(db, id, pot))
}

pub proof fn a_pot_has_a_score_just_when_it_has_a_rating(db: State, id: Text) {
  claim (score(db, id) is not none) == db.has_rating_of(id)
}

pub proof fn each_rated_pot_is_listed_once(db: State) {
  claim rated_pots(db).all_distinct(it => it.id)
  claim every id: Text {
    if db.pots.row(id) is not none and score(db, id) is not none {
      any it in rated_pots(db) { it.id == id }
    }
  }

  claim every it in rated_pots(db) {
    db.pots.row(it.id) is some(pot)
      and it.firing_id == pot.details.firing_id
      and it.glaze_id == pot.details.glaze_id
      and score(db, it.id) == it.score
  }

  prove rated_pots(db).strictly_sorted((a, b) => a.id < b.id) by {
    rated_pots_stay_in_order(db, db.pots.entries())
  }
}

proof fn rated_pots_stay_in_order(db: State, pots: [(Text, Pot)]) {
  require pots.strictly_sorted((a, b) => a.0 < b.0)

  spec rated = pots.filter_map(((id, pot)) => rated_pot(db, id, pot))

  claim every it in rated {
    any row in pots { row.0 == it.id }
  }

  claim rated.strictly_sorted((a, b) => a.id < b.id)

  if pots.size > 0 { rated_pots_stay_in_order(db, pots[..pots.size - 1]) }
}

// ## Verdicts

pub spec fn same_firing(db: State, pot: PotDetails) -> [RatedPot] {
  rated_pots(db).filter(it => it.firing_id == pot.firing_id and it.glaze_id != pot.glaze_id)
}

pub spec fn same_glaze(db: State, pot: PotDetails) -> [RatedPot] {
  rated_pots(db).filter(it => it.glaze_id == pot.glaze_id and it.firing_id != pot.firing_id)
}

pub spec fn group_score(group: [RatedPot]) -> Score? { mean(group.sum(it => it.score), group.size) }

pub spec fn verdict(db: State, id: Str, pot: PotDetails) -> Verdict? {
  opaque

  if (try score(db, id)) >= 30 { return Verdict.fine }
  (firing, glaze) = (same_firing(db, pot), same_glaze(db, pot))
  if firing.size < 2 or glaze.size < 2 { return Verdict.too_few }
  match (averages_under_three(firing), averages_under_three(glaze)) {
    (true, true) => Verdict.both
    (true, false) => Verdict.firing
    (false, true) => Verdict.glaze
    (false, false) => Verdict.neither
  }
}

spec fn is_other_rated_pot(db: State, other_id: Str, id: Str) -> Bool {
  other_id != id and db.pots.row(other_id) is not none and db.has_rating_of(other_id)
}

spec fn has_two_other_rated_pots(db: State, group: [RatedPot], id: Str) -> Bool {
  group.size >= 2
    and group.all_distinct(it => it.id)
    and every it in group { is_other_rated_pot(db, it.id, id) }
}

// No pot is explained on its own evidence, on an unrated pot's, or on one pot's counted twice.
pub proof fn an_explanation_rests_on_other_pots(db: State, id: Text, pot: PotDetails) {
  require db.pots.row(id)?.details == pot
  require verdict(db, id, pot) is some(:glaze | :firing | :both | :neither)

  claim has_two_other_rated_pots(db, same_firing(db, pot), id)
  claim has_two_other_rated_pots(db, same_glaze(db, pot), id)

  unfold verdict(db, id, pot)
  each_rated_pot_is_listed_once(db)
  prove every it in rated_pots(db) { db.has_rating_of(it.id) } by {
    a_pot_has_a_score_just_when_it_has_a_rating(db, it.id)
  }
}
