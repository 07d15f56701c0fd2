// Stars, the scores that they add up to, and the two limits that an explanation goes by. The claims
// spell out their own numbers, so that they don't share a mistake in the constants.

pub type Stars = Int where 1 <= it <= 5, "Give from one to five stars."

// An average in tenths of a star, so 27 is 2.7. A score is judged just as it's shown, which lets
// anyone check an explanation by hand.
pub type Score = Int where 10 <= it <= 50

pub const lowest_good_score: Score = 30

// How many rated pots each comparison group needs.
pub const smallest_group = 2

pub fn is_poor(score: Score) -> Bool { score < lowest_good_score }

pub fn score_text(score: Score) -> Text { "{score / 10}.{score % 10}" }

pub fn average(scores: [Score]) -> Score? {
  claim (result is none) == scores.is_empty()

  // It's the nearest tenth, and a half goes up.
  claim if result is some(nearest) {
    (2 * nearest - 1) * scores.size <= 2 * scores.sum() < (2 * nearest + 1) * scores.size
  }

  if scores.is_empty() { return none }
  (total, count) = (Int(scores.sum()), Int(scores.size))
  (2 * total + count) / (2 * count)
}

pub fn score_of(ratings: [Stars]) -> Score? {
  claim (result is none) == ratings.is_empty()
  claim if result is some(nearest) {
    (2 * nearest - 1) * ratings.size <= 20 * ratings.sum() < (2 * nearest + 1) * ratings.size
  }

  average(ratings.map(stars => Score(stars * 10)))
}

expect score_of([]) is none
expect score_of([2, 3, 3]) == 27
expect score_of([1, 1, 1, 2]) == 13
expect average([29, 30]) == 30
expect average([29, 29, 30]) == 29
expect score_text(30) == "3.0"
