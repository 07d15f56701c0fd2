// `glazes` has their ids, with spaces between.
fn rated_pot(firing_id: Str, glazes: Str, score: Score) -> RatedPot {
  making = Making { firing_id, glaze_ids: glazes.split(' ').list().map(id => Text(id)) }
  RatedPot { id: "{firing_id}-{glazes}-{score}", making, score }
}

// The verdict on a copper pot from Saturday, given its score and those of the two groups.
fn verdict(
  own: Score,
  same_firing: [Score],
  same_glaze: [Score],
  more: [RatedPot] = [],
) -> Verdict {
  subject = rated_pot("saturday", "copper", own)
  var rated: List<RatedPot> = [subject]
  rated.extend(same_firing.map(score => rated_pot("saturday", "white", score)))
  rated.extend(same_glaze.map(score => rated_pot("sunday", "copper", score)))
  rated.extend(more)
  diagnose(subject.making, own, rated)
}

test "each of the four explanations" {
  expect verdict(20, [40, 45], [15, 25]) is :glaze
  expect verdict(20, [15, 25], [40, 45]) is :firing
  expect verdict(20, [15, 25], [20, 20]) is :both
  expect verdict(20, [40, 45], [35, 30]) is :neither
}

test "3.0 isn't poor, for a pot or for a group" {
  expect verdict(30, [10, 10], [10, 10]) is :fine
  expect verdict(29, [20, 40], [29, 30]) is :neither
  expect verdict(29, [20, 38], [29, 30]) is :firing
}

test "the pot doesn't make up the numbers in either group" {
  expect verdict(10, [10], [10, 10, 10]) is :too_few
  expect verdict(10, [10, 10, 10], [10]) is :too_few
  expect verdict(10, [], []) is :too_few
}

test "the pot doesn't drag down either group" { expect verdict(10, [30, 30], [30, 30]) is :neither }

test "a pot that shares both the glaze and the firing, or neither, isn't counted" {
  bystander = each(rated_pot("saturday", "copper", 11), rated_pot("sunday", "white", 10))
  expect verdict(10, [30, 30], [30, 30], [bystander]) is :neither
  expect verdict(10, [30], [30, 30], [bystander]) is :too_few
  expect verdict(10, [30, 30], [30], [bystander]) is :too_few
}

test "the order of the pots makes no difference" (
  own: Score,
  mates: List<Score>,
  kin: List<Score>,
) {
  expect verdict(own, mates, kin) == verdict(own, mates.sorted(), kin.reversed())
}

// ## Several glazes

// The verdict on a poor pot of copper and rust from a good firing, and then the glazes it names.
fn explain(together: [Score], copper: [Score], rust: [Score], more: [RatedPot] = []) -> Text {
  subject = rated_pot("saturday", "copper rust", 10)
  var rated: List<RatedPot> = [
    subject,
    rated_pot("saturday", "sea", 30),
    rated_pot("saturday", "sea white", 30),
  ]
  rated.extend(together.map(score => rated_pot("sunday", "rust copper", score)))
  rated.extend(copper.map(score => rated_pot("sunday", "copper", score)))
  rated.extend(rust.map(score => rated_pot("sunday", "rust", score)))
  rated.extend(more)
  found = diagnose(subject.making, 10, rated)
  "{found.name}: {culprits(subject.making, found, rated).join(" ")}".trim()
}

test "a together group that counts decides, whatever the glazes do alone" {
  expect explain([29, 30], [10, 10], [10, 10]) == "neither:"
  expect explain([29, 30], [], []) == "neither:"
  expect explain([29, 29], [50, 50], [50, 50]) == "glaze:"
  expect explain([29, 29], [], []) == "glaze:"
}

test "otherwise every alone group has to count, and one poor one is enough" {
  together: List<Score> = each([], [10], [50])
  expect explain(together, [30, 30], [30, 30]) == "neither:"
  expect explain(together, [50, 50], [29, 29]) == "glaze: rust"
  expect explain(together, [10, 10], [29, 29]) == "glaze: copper rust"
  expect explain(together, [10, 10], [10]) == "too_few:"
}

test "a glaze is only named by an alone group that counts" {
  expect explain([10, 10], [10], [10, 10]) == "glaze: rust"
  expect explain([10, 10], [10], [10]) == "glaze:"
}

test "a pot that shares some of the glazes, and isn't one of them alone elsewhere, isn't counted" {
  bystander = each(
    rated_pot("saturday", "copper", 10),
    rated_pot("saturday", "rust copper", 10),
    rated_pot("saturday", "sea rust", 10),
    rated_pot("sunday", "copper sea", 10),
    rated_pot("sunday", "copper rust sea", 10),
  )

  expect explain([30], [30, 30], [30, 30], [bystander]) == "neither:"
  expect explain([30], [30], [30, 30], [bystander]) == "too_few:"
}
