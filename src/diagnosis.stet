// Works out whether a poorly rated pot was let down by its glazes or by its firing. Here `rated` is
// every rated pot in the club, which includes the one that's being explained.
import ../share/groups { GroupKind, Making }
import ../share/scores { is_poor, Score, smallest_group }
import ./plain

pub data RatedPot { id: Text, making: Making, score: Score }

// The last four are explanations. `too_few` is for a poor pot that can't be given one yet.
pub type Verdict = fine | too_few | glaze | firing | both | neither

pub proof fn a_group_takes_what_belongs(kind: GroupKind, pot: Making, other: Making) {
  claim kind.takes(pot, other) == plain.belongs(kind, pot, other)
}

pub fn members(kind: GroupKind, pot: Making, rated: [RatedPot]) -> List<RatedPot> {
  // Each group has all the pots that belong in it, and no others.
  claim result == plain.group(kind, pot, rated)

  prove every it in rated {
    kind.takes(pot, it.making) == plain.belongs(kind, pot, it.making)
  } by {
    a_group_takes_what_belongs(kind, pot, it.making)
  }

  rated.filter(it => kind.takes(pot, it.making))
}

pub fn group_score(group: [RatedPot]) -> Score? { scores.average(group.map(it => it.score)) }

// A group's score, if it counts. A list asks this for every poor pot, so it copies only the scores.
inline fn counted_score(kind: GroupKind, pot: Making, rated: [RatedPot]) -> Score? {
  claim (result is not none) == plain.counts(plain.group(kind, pot, rated))
  claim (result is some(score) and score < 30) == plain.did_poorly(plain.group(kind, pot, rated))

  prove every it in rated {
    kind.takes(pot, it.making) == plain.belongs(kind, pot, it.making)
  } by {
    a_group_takes_what_belongs(kind, pot, it.making)
  }

  found = rated.filter_map(it => if kind.takes(pot, it.making) { some(it.score) } else { none })
  prove found == plain.group(kind, pot, rated).map(it => it.score)
  prove found.size == plain.group(kind, pot, rated).size
  prove found.sum() == plain.group(kind, pot, rated).sum(it => it.score)
  if found.size < smallest_group { none } else { scores.average(found) }
}

// Which groups the glazing is judged by.
pub type Basis = together | alone

data Glazing { basis: Basis, did_poorly: Bool }

// It's none if it's too soon to say.
fn judge_glazing(pot: Making, rated: [RatedPot]) -> Glazing? {
  claim result?.basis == plain.basis(pot, rated)
  claim if result is some(found) { found.did_poorly == plain.glazing_did_poorly(pot, rated) }

  if counted_score(:together, pot, rated) is some(score) {
    return Glazing { basis: :together, did_poorly: is_poor(score) }
  }

  alone = pot.glaze_ids.map(id => counted_score(:alone(id), pot, rated))
  if alone.any(it => it is none) { return none }
  Glazing { basis: :alone, did_poorly: alone.any(it => it is some(score) and is_poor(score)) }
}

pub fn basis(pot: Making, rated: [RatedPot]) -> Basis? {
  claim result == plain.basis(pot, rated)

  judge_glazing(pot, rated)?.basis
}

pub fn diagnose(pot: Making, score: Score, rated: [RatedPot]) -> Verdict {
  claim result == plain.verdict_among(pot, score, rated)

  // Just the pots that score under 3.0 are looked into.
  claim (result is :fine) == (score >= 30)

  // Nobody's glazing, and no leader's firing, is blamed on the strength of this pot alone.
  claim if result is :glaze | :both {
    any other in rated {
      other.score < 30
        and other.making.firing_id != pot.firing_id
        and every id in other.making.glaze_ids { pot.glaze_ids.has(id) }
    }
  }

  claim if result is :firing | :both {
    any other in rated {
      other.score < 30
        and other.making.firing_id == pot.firing_id
        and every id in other.making.glaze_ids { not pot.glaze_ids.has(id) }
    }
  }

  proof plain.blame_has_a_witness(pot, rated)
  if not is_poor(score) { return :fine }
  firing = counted_score(:firing, pot, rated) else return :too_few
  glazing = judge_glazing(pot, rated) else return :too_few
  blame(is_poor(firing), glazing.did_poorly)
}

table blame(firing_did_poorly: Bool, glaze_did_poorly: Bool) -> Verdict {
  true  | true  => :both
  true  | false => :firing
  false | true  => :glaze
  false | false => :neither
}

// The ids of the glazes that are named as a cause. There may be none though the glazing is blamed.
pub fn culprits(pot: Making, verdict: Verdict, rated: [RatedPot]) -> List<Text> {
  claim every id: Text { result.has(id) == plain.is_culprit(id, pot, verdict, rated) }

  // A glaze is never named for how it did with others, in this firing, or on a single pot.
  claim every id in result {
    alone = rated.filter(it => it.making.glaze_ids == [id] and it.making.firing_id != pot.firing_id)
    alone.size >= 2 and alone.sum(it => it.score) < 30 * alone.size
  }

  prove every id: Text {
    identical(
      plain.group(:alone(id), pot, rated),
      rated.filter(it => it.making.glaze_ids == [id] and it.making.firing_id != pot.firing_id),
    )
  } by {
    filter_same(
      rated,
      it => plain.belongs(:alone(id), pot, it.making),
      it => it.making.glaze_ids == [id] and it.making.firing_id != pot.firing_id,
    )
  }

  if verdict is not (:glaze | :both) { return [] }
  pot.glaze_ids.filter(
    id => counted_score(:alone(id), pot, rated) is some(score) and is_poor(score)
  )
}
