// What to rate or fire, so that a pot of several glazes can be explained.
import ../../share/scores { smallest_group }
import ../../src/gallery { Evidence, Group }
import ../../src/shelf { PotCard, WornGlaze }
import ./group_panels { alone_group }
import ./pot_parts { GlazeNames }

// `worn` is the glazes that a group's pots wear, and is empty for the firing's group.
type Step =
  | rate(count: Int, among: List<PotCard>, worn: List<WornGlaze>)
  | make(count: Int, worn: List<WornGlaze>)

// What would make a group count. Pots that are already on the shelf come first.
fn steps_to_fill(group: Group, worn: List<WornGlaze>) -> List<Step> {
  missing = smallest_group - Int(group.pots.size)
  to_rate = min(missing, group.waiting.size)
  var steps = List<Step>()
  if to_rate > 0 { steps.push(:rate(to_rate, group.waiting, worn)) }
  if missing > to_rate { steps.push(:make(missing - to_rate, worn)) }
  steps
}

// How many pots there are to fire, and then how many to rate.
fn effort(steps: [Step]) -> (Int, Int) {
  var to_fire = 0, to_rate = 0
  for step in steps {
    match step {
      :rate(count, _, _) => to_rate += count
      :make(count, _) => to_fire += count
    }
  }

  (to_fire, to_rate)
}

// Either is enough to judge the glazes by, and the easier comes first.
fn ways_to_judge_glazes(pot: PotCard, evidence: Evidence) -> List<List<Step>> {
  if evidence.basis is not none { return [] }
  alone = pot.glazes.flat_map(glaze => {
    steps_to_fill(alone_group(evidence, glaze.id) else panic("each glaze has a group"), [glaze])
  })

  [steps_to_fill(evidence.together, pot.glazes), alone].sorted_by(way => effort(way))
}

pub view NextSteps(pot: PotCard, evidence: Evidence) {
  live for_firing = steps_to_fill(evidence.same_firing, [])
  live for_glazes = ways_to_judge_glazes(pot, evidence)

  if not @for_firing.is_empty() {
    <p class="next-step">
      if @for_glazes.is_empty() {
        "There's enough to judge the glazes by, but not the firing. "
      } else {
        "There's too little to judge the firing by, or the glazes. "
      }
      <Steps steps={@for_firing}/>
      if @for_glazes.is_empty() { " would settle it." } else { " would do for the firing." }
    </p>
  }
  if @for_glazes is [easier, other] {
    <p class="next-step">
      <Steps steps={easier}/>
      if @for_firing.is_empty() { " would settle it" } else { " would then settle it" }
      ", or else " <Steps steps={other} opens_sentence={false}/> "."
    </p>
  }
  <small class="muted">"A pot counts once someone other than its potter has rated it."</small>
}

view Steps(steps: List<Step>, opens_sentence: Bool = true) {
  for i, step in steps key i {
    if i > 0 {
      if i == steps.size - 1 { " and " } else { ", " }
    }
    is_first = opens_sentence and i == 0
    match step {
      :rate(count, among, worn) => <span>
        {if is_first { "Rating " } else { "rating " }}
        <PotsOf count={count} worn={worn}/>
        if among.size > count { " (such as " } else { " (" }
        for j, card in among[..count] {
          if j > 0 { " and " }
          <a href="/pots/{card.id}"><bdi>{card.name}</bdi></a>
        }
        ")"
      </span>
      :make(count, worn) if worn.is_empty() => <span>
        {if is_first { "Adding " } else { "adding " }}
        <PotsOf count={count} worn={worn}/> " (if any were left out)"
      </span>
      :make(count, worn) => <span>
        {if is_first { "Firing " } else { "firing " }}
        <PotsOf count={count} worn={worn}/> " in another load"
      </span>
    }
  }
}

view PotsOf(count: Int, worn: List<WornGlaze>) {
  {count.with_noun("pot", "pots")}
  if worn.is_empty() {
    " from this firing with none of these glazes"
  } else {
    " of " <GlazeNames glazes={worn}/>
    if worn.size == 1 { " alone" }
  }
}
