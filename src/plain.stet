// What the saved rows say about each pot, for claims to compare the replies with. None of this
// runs, and it mustn't call the code that it judges, or one slip would change both.
import server/private_rows { Private }
import ../share/groups { GroupKind, Making }
import ../share/scores { Score, Stars }
import ./diagnosis { Basis, RatedPot, Verdict }
import ./rows { Pot, PotDetails, Rating }
import ./state { State }

// ## Scores

// A row always opens for its owner, so the 1 is never used.
pub spec fn stars_in(stored: Private<Rating>) -> Stars {
  stored.read(private_rows.read_as(stored.owner))?.stars else 1
}

// The stars of each saved rating of a pot.
pub spec fn stars(db: State, pot_id: Str) -> [Stars] {
  db.ratings.entries().filter(((key, _)) => key.0 == pot_id).map(((_, stored)) => stars_in(stored))
}

// The nearest whole number of tenths, with a half going up.
pub spec fn mean(tenths: Int, count: Int) -> Score? {
  if count > 0 { Score.of((2 * tenths + count) / (2 * count)) } else { none }
}

pub spec fn score(db: State, pot_id: Str) -> Score? {
  opaque

  mean(10 * stars(db, pot_id).sum(), stars(db, pot_id).size)
}

pub spec fn scores_of(db: State, pots: [(Text, Pot)]) -> [Score] {
  pots.filter_map(((id, _)) => score(db, id))
}

pub spec fn average(scores: [Score]) -> Score? { mean(scores.sum(), scores.size) }

pub spec fn making(pot: PotDetails) -> Making {
  Making { firing_id: pot.firing_id, glaze_ids: pot.glaze_ids }
}

pub spec fn rated_pot(db: State, id: Text, pot: Pot) -> RatedPot? {
  RatedPot { id, making: making(pot.details), score: try score(db, id) }
}

pub spec fn rated_pots(db: State) -> [RatedPot] {
  opaque

  db.pots.entries().filter_map(((id, pot)) => rated_pot(db, id, pot))
}

pub proof fn a_pot_has_a_score_just_when_it_has_a_rating(db: State, id: Text) {
  claim (score(db, id) is not none) == db.has_rating_of(id)
}

pub proof fn each_rated_pot_is_listed_once(db: State) {
  claim rated_pots(db).all_distinct(it => it.id)
  claim every id: Text {
    if db.pots.row(id) is not none and score(db, id) is not none {
      any it in rated_pots(db) { it.id == id }
    }
  }

  claim every it in rated_pots(db) {
    db.pots.row(it.id) is some(pot)
      and it.making == making(pot.details)
      and score(db, it.id) == it.score
  }

  prove rated_pots(db).strictly_sorted((a, b) => a.id < b.id) by {
    rated_pots_stay_in_order(db, db.pots.entries())
  }
}

proof fn rated_pots_stay_in_order(db: State, pots: [(Text, Pot)]) {
  require pots.strictly_sorted((a, b) => a.0 < b.0)

  spec rated = pots.filter_map(((id, pot)) => rated_pot(db, id, pot))

  claim every it in rated {
    any row in pots { row.0 == it.id }
  }

  claim rated.strictly_sorted((a, b) => a.id < b.id)

  if pots.size > 0 { rated_pots_stay_in_order(db, pots[..pots.size - 1]) }
}

// ## Groups

pub spec fn belongs(kind: GroupKind, pot: Making, other: Making) -> Bool {
  opaque

  match kind {
    :firing => other.firing_id == pot.firing_id
      and every id in pot.glaze_ids { not other.glaze_ids.has(id) }
    :together => other.firing_id != pot.firing_id
      and every id: Text { other.glaze_ids.has(id) == pot.glaze_ids.has(id) }
    :alone(id) => other.firing_id != pot.firing_id and other.glaze_ids == [id]
  }
}

pub spec fn group(kind: GroupKind, pot: Making, rated: [RatedPot]) -> [RatedPot] {
  rated.filter(it => belongs(kind, pot, it.making))
}

pub spec fn group_score(pots: [RatedPot]) -> Score? { mean(pots.sum(it => it.score), pots.size) }

pub spec fn counts(pots: [RatedPot]) -> Bool { pots.size >= 2 }

// An average that's under 2.95 is shown as 2.9 or less.
pub spec fn did_poorly(pots: [RatedPot]) -> Bool {
  counts(pots) and 10 * pots.sum(it => it.score) < 295 * pots.size
}

// The groups that a pot has. With one glaze, its alone group is its together group.
spec fn is_group_of(kind: GroupKind, pot: Making) -> Bool {
  kind is not :alone(id) or (pot.glaze_ids.size > 1 and pot.glaze_ids.has(id))
}

// A pot is never evidence about itself, and no pot counts twice.
pub proof fn groups_are_apart(pot: Making, other: Making, a: GroupKind, b: GroupKind) {
  claim not belongs(a, pot, pot)
  claim if is_group_of(a, pot) and is_group_of(b, pot) and a != b {
    not (belongs(a, pot, other) and belongs(b, pot, other))
  }
}

// ## Verdicts

pub spec fn basis(pot: Making, rated: [RatedPot]) -> Basis? {
  if counts(group(:together, pot, rated)) { return Basis.together }
  if every id in pot.glaze_ids { counts(group(:alone(id), pot, rated)) } { return Basis.alone }
  none
}

pub spec fn glazing_did_poorly(pot: Making, rated: [RatedPot]) -> Bool {
  if counts(group(:together, pot, rated)) { return did_poorly(group(:together, pot, rated)) }
  any id in pot.glaze_ids { did_poorly(group(:alone(id), pot, rated)) }
}

proof fn a_poor_group_has_a_poor_pot(kind: GroupKind, pot: Making, rated: [RatedPot]) {
  claim if did_poorly(group(kind, pot, rated)) {
    any it in rated { it.score < 30 and belongs(kind, pot, it.making) }
  }

  prove if did_poorly(group(kind, pot, rated)) {
    any it in group(kind, pot, rated) { it.score < 30 }
  }
}

pub proof fn blame_has_a_witness(pot: Making, rated: [RatedPot]) {
  claim if glazing_did_poorly(pot, rated) {
    any other in rated {
      other.score < 30
        and other.making.firing_id != pot.firing_id
        and every id in other.making.glaze_ids { pot.glaze_ids.has(id) }
    }
  }

  claim if did_poorly(group(:firing, pot, rated)) {
    any other in rated {
      other.score < 30
        and other.making.firing_id == pot.firing_id
        and every id in other.making.glaze_ids { not pot.glaze_ids.has(id) }
    }
  }

  a_poor_group_has_a_poor_pot(:firing, pot, rated)
  a_poor_group_has_a_poor_pot(:together, pot, rated)
  prove every id in pot.glaze_ids {
    if did_poorly(group(:alone(id), pot, rated)) {
      any it in rated { it.score < 30 and belongs(:alone(id), pot, it.making) }
    }
  } by {
    a_poor_group_has_a_poor_pot(:alone(id), pot, rated)
  }
}

pub spec fn verdict_among(pot: Making, own: Score, rated: [RatedPot]) -> Verdict {
  if own >= 30 { return Verdict.fine }
  firing = group(:firing, pot, rated)
  if not counts(firing) or basis(pot, rated) is none { return Verdict.too_few }
  match (did_poorly(firing), glazing_did_poorly(pot, rated)) {
    (true, true) => Verdict.both
    (true, false) => Verdict.firing
    (false, true) => Verdict.glaze
    (false, false) => Verdict.neither
  }
}

pub spec fn verdict(db: State, id: Str, pot: PotDetails) -> Verdict? {
  opaque

  verdict_among(making(pot), try score(db, id), rated_pots(db))
}

pub spec fn is_culprit(id: Text, pot: Making, found: Verdict, rated: [RatedPot]) -> Bool {
  found is :glaze | :both and pot.glaze_ids.has(id) and did_poorly(group(:alone(id), pot, rated))
}

// While every pot wears one glaze, the rule is the spec's own: other glazes in the same firing, and
// the same glaze in other firings.
pub proof fn pots_of_one_glaze_are_judged_as_the_spec_says(
  pot: Making,
  own: Score,
  rated: [RatedPot],
) {
  require own < 30, pot.glaze_ids.size == 1
  require every it in rated { it.making.glaze_ids.size == 1 }

  spec (firing_id, glaze_id) = (pot.firing_id, pot.glaze_ids[0])
  spec firing =
    rated.filter(it => it.making.firing_id == firing_id and it.making.glaze_ids[0] != glaze_id)
  spec glaze =
    rated.filter(it => it.making.glaze_ids[0] == glaze_id and it.making.firing_id != firing_id)
  spec found = verdict_among(pot, own, rated)

  claim group(:firing, pot, rated) == firing and group(:together, pot, rated) == glaze
  claim (found is :too_few) == (firing.size < 2 or glaze.size < 2)
  claim if found is not :too_few {
    (found is :firing | :both) == did_poorly(firing)
      and (found is :glaze | :both) == did_poorly(glaze)
  }

  prove every it in rated {
    belongs(:firing, pot, it.making)
      == (it.making.firing_id == firing_id and it.making.glaze_ids[0] != glaze_id)
  }

  prove every it in rated {
    belongs(:together, pot, it.making)
      == (it.making.glaze_ids[0] == glaze_id and it.making.firing_id != firing_id)
  }

  prove every it in rated {
    belongs(:alone(glaze_id), pot, it.making) == belongs(:together, pot, it.making)
  }

  prove identical(group(:firing, pot, rated), firing)
  prove identical(group(:together, pot, rated), glaze)
  prove identical(group(:alone(glaze_id), pot, rated), glaze)
}

spec fn is_other_rated_pot(db: State, other_id: Str, id: Str) -> Bool {
  other_id != id and db.pots.row(other_id) is not none and db.has_rating_of(other_id)
}

spec fn has_two_other_rated_pots(db: State, kind: GroupKind, id: Str, pot: PotDetails) -> Bool {
  pots = group(kind, making(pot), rated_pots(db))
  pots.size >= 2
    and pots.all_distinct(it => it.id)
    and every it in pots { is_other_rated_pot(db, it.id, id) }
}

proof fn a_group_is_of_other_rated_pots(db: State, kind: GroupKind, id: Text, pot: PotDetails) {
  require db.pots.row(id)?.details == pot

  claim if counts(group(kind, making(pot), rated_pots(db))) {
    has_two_other_rated_pots(db, kind, id, pot)
  }

  each_rated_pot_is_listed_once(db)
  prove every it in rated_pots(db) { db.has_rating_of(it.id) } by {
    a_pot_has_a_score_just_when_it_has_a_rating(db, it.id)
  }

  prove every it in rated_pots(db) {
    if it.id == id { not belongs(kind, making(pot), it.making) }
  }
}

// No pot is explained on its own evidence, on an unrated pot's, or on one pot's counted twice.
pub proof fn an_explanation_rests_on_other_pots(db: State, id: Text, pot: PotDetails) {
  require db.pots.row(id)?.details == pot
  require verdict(db, id, pot) is some(:glaze | :firing | :both | :neither)

  claim has_two_other_rated_pots(db, :firing, id, pot)
  claim match basis(making(pot), rated_pots(db)) {
    some(:together) => has_two_other_rated_pots(db, :together, id, pot)
    some(:alone) => every glaze_id in making(pot).glaze_ids {
      has_two_other_rated_pots(db, :alone(glaze_id), id, pot)
    }
    none => false
  }

  unfold verdict(db, id, pot)
  a_group_is_of_other_rated_pots(db, :firing, id, pot)
  a_group_is_of_other_rated_pots(db, :together, id, pot)
  prove every glaze_id in making(pot).glaze_ids {
    if counts(group(:alone(glaze_id), making(pot), rated_pots(db))) {
      has_two_other_rated_pots(db, :alone(glaze_id), id, pot)
    }
  } by {
    a_group_is_of_other_rated_pots(db, :alone(glaze_id), id, pot)
  }
}
