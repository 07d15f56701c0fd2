// Works out whether a poorly rated pot was let down by its glaze or by its firing.
import ../share/scores { is_poor, Score, smallest_group }

pub data RatedPot { id: Text, firing_id: Text, glaze_id: Text, score: Score }

// The last four are explanations. `too_few` is for a poor pot that can't be given one yet.
pub type Verdict = fine | too_few | glaze | firing | both | neither

// `same_firing` has the other glazes in the pot's firing, and `same_glaze` has its glaze in other
// firings. A pot that's fine isn't compared with anything.
pub data Diagnosis {
  verdict: Verdict,
  same_firing: List<RatedPot> = [],
  same_glaze: List<RatedPot> = [],
}

// `rated` is every rated pot in the club, which includes `pot` itself.
pub fn diagnose(pot: RatedPot, rated: [RatedPot]) -> Diagnosis {
  // Just the pots that score under 3.0 are looked into.
  claim (result.verdict is :fine) == (pot.score >= 30)

  // Each group has all the pots that belong in it, and no others.
  claim if pot.score < 30 {
    result.same_firing
        == rated.filter(it => it.firing_id == pot.firing_id and it.glaze_id != pot.glaze_id)
      and result.same_glaze
        == rated.filter(it => it.glaze_id == pot.glaze_id and it.firing_id != pot.firing_id)
  }

  // A pot is never evidence about itself, and no pot counts on both sides.
  claim not result.same_firing.has(pot) and not result.same_glaze.has(pot)
  claim every other in result.same_firing { not result.same_glaze.has(other) }

  // A poor pot is explained exactly when each group has two pots.
  claim is_explanation(result.verdict)
    == (pot.score < 30 and result.same_firing.size >= 2 and result.same_glaze.size >= 2)

  // The explanation blames whichever groups did poorly.
  claim if is_explanation(result.verdict) {
    (result.verdict is :firing | :both) == averages_under_three(result.same_firing)
      and (result.verdict is :glaze | :both) == averages_under_three(result.same_glaze)
  }

  // Nobody's recipe, and no leader's firing, is blamed on the strength of this pot alone.
  claim if result.verdict is :glaze | :both {
    any other in result.same_glaze { other.score < 30 }
  }

  claim if result.verdict is :firing | :both {
    any other in result.same_firing { other.score < 30 }
  }

  if not is_poor(pot.score) { return Diagnosis { verdict: :fine } }
  same_firing = rated.filter(it => it.firing_id == pot.firing_id and it.glaze_id != pot.glaze_id)
  same_glaze = rated.filter(it => it.glaze_id == pot.glaze_id and it.firing_id != pot.firing_id)
  verdict = if min(same_firing.size, same_glaze.size) < smallest_group {
    Verdict.too_few
  } else {
    blame(did_poorly(same_firing), did_poorly(same_glaze))
  }

  Diagnosis { verdict, same_firing, same_glaze }
}

table blame(firing_did_poorly: Bool, glaze_did_poorly: Bool) -> Verdict {
  true  | true  => :both
  true  | false => :firing
  false | true  => :glaze
  false | false => :neither
}

pub fn group_score(group: [RatedPot]) -> Score? { scores.average(group.map(it => it.score)) }

fn did_poorly(group: [RatedPot]) -> Bool { group_score(group) is some(score) and is_poor(score) }

spec fn is_explanation(verdict: Verdict) -> Bool { verdict is :glaze | :firing | :both | :neither }

// An average that's under 2.95 is shown as 2.9 or less.
pub spec fn averages_under_three(group: [RatedPot]) -> Bool {
  10 * group.sum(it => it.score) < 295 * group.size
}
