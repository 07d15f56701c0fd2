fn pot(firing_id: Str, glaze_id: Str, score: Score) -> RatedPot {
  RatedPot { id: "{firing_id}-{glaze_id}-{score}", firing_id, glaze_id, score }
}

// The verdict on a copper pot from Saturday, given its score and those of the two groups.
fn verdict(
  own: Score,
  same_firing: [Score],
  same_glaze: [Score],
  more: [RatedPot] = [],
) -> Verdict {
  subject = pot("saturday", "copper", own)
  var rated: List<RatedPot> = [subject]
  rated.extend(same_firing.map(score => pot("saturday", "white", score)))
  rated.extend(same_glaze.map(score => pot("sunday", "copper", score)))
  rated.extend(more)
  diagnose(subject, rated).verdict
}

test "each of the four explanations" {
  expect verdict(20, [40, 45], [15, 25]) is :glaze
  expect verdict(20, [15, 25], [40, 45]) is :firing
  expect verdict(20, [15, 25], [20, 20]) is :both
  expect verdict(20, [40, 45], [35, 30]) is :neither
}

test "3.0 isn't poor, for a pot or for a group" {
  expect verdict(30, [10, 10], [10, 10]) is :fine
  expect verdict(29, [20, 40], [29, 30]) is :neither
  expect verdict(29, [20, 38], [29, 30]) is :firing
}

test "the pot doesn't make up the numbers in either group" {
  expect verdict(10, [10], [10, 10, 10]) is :too_few
  expect verdict(10, [10, 10, 10], [10]) is :too_few
  expect verdict(10, [], []) is :too_few
}

test "the pot doesn't drag down either group" { expect verdict(10, [30, 30], [30, 30]) is :neither }

test "a pot that shares both the glaze and the firing, or neither, isn't counted" {
  bystander = each(pot("saturday", "copper", 11), pot("sunday", "white", 10))
  expect verdict(10, [30, 30], [30, 30], [bystander]) is :neither
  expect verdict(10, [30], [30, 30], [bystander]) is :too_few
  expect verdict(10, [30, 30], [30], [bystander]) is :too_few
}

test "the order of the pots makes no difference" (
  own: Score,
  mates: List<Score>,
  kin: List<Score>,
) {
  expect verdict(own, mates, kin) == verdict(own, mates.sorted(), kin.reversed())
}
