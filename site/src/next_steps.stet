// What to rate or fire, so that a pot of several glazes can be explained.
import ../../src/gallery { Comparison, Group }
import ../../src/shelf { PotCard }
import ./shortfall { alone_group, GroupOf, PotsOf, Shortfall }

type Step =
  | rate(count: Int, among: List<PotCard>, group_of: GroupOf)
  | add(count: Int, group_of: GroupOf)

// What would make a group count.
fn steps_to_fill(group: Group, group_of: GroupOf) -> List<Step> {
  Shortfall { to_rate, to_add } = Shortfall.of(group)
  var steps = List<Step>()
  if to_rate > 0 { steps.push(:rate(to_rate, group.waiting, group_of)) }
  if to_add > 0 { steps.push(:add(to_add, group_of)) }
  steps
}

// How many pots there are to fire, and then how many to rate.
fn effort(steps: [Step]) -> (Int, Int) {
  var to_fire = 0, to_rate = 0
  for step in steps {
    match step {
      :rate(count, _, _) => to_rate += count
      :add(count, _) => to_fire += count
    }
  }

  (to_fire, to_rate)
}

// Either is enough to judge the glazes by, and the easier comes first.
fn ways_to_judge_glazes(pot: PotCard, comparison: Comparison) -> List<List<Step>> {
  if comparison.basis is not none { return [] }
  together = steps_to_fill(comparison.together, :glazes(pot.glazes))
  alone = pot.glazes.flat_map(it => steps_to_fill(alone_group(comparison, it.id), :glazes([it])))
  [together, alone].sorted_by(way => effort(way))
}

pub view NextSteps(pot: PotCard, comparison: Comparison) {
  live for_firing = steps_to_fill(comparison.same_firing, :this_firing)
  live for_glazes = ways_to_judge_glazes(pot, comparison)

  if not @for_firing.is_empty() {
    <p class="next-step">
      if @for_glazes.is_empty() {
        "There's enough to judge the glazes by, but not the firing. "
      } else {
        "There's too little to judge the firing by, or the glazes. "
      }
      <Steps steps={@for_firing}/>
      if @for_glazes.is_empty() { " would settle it." } else { " would do for the firing." }
    </p>
  }
  if @for_glazes is [easier, other] {
    <p class="next-step">
      <Steps steps={easier}/>
      if @for_firing.is_empty() { " would settle it" } else { " would then settle it" }
      ", or else " <Steps steps={other} opens_sentence={false}/> "."
    </p>
  }
  <small class="muted">"A pot counts once someone other than its potter has rated it."</small>
}

view Steps(steps: List<Step>, opens_sentence: Bool = true) {
  for i, step in steps key i {
    if i > 0 {
      if i == steps.size - 1 { " and " } else { ", " }
    }
    is_first = opens_sentence and i == 0
    match step {
      :rate(count, among, group_of) => <span>
        {if is_first { "Rating " } else { "rating " }}
        <PotsOf count={count} group_of={group_of}/>
        if among.size > count { " (such as " } else { " (" }
        for j, card in among[..count] {
          if j > 0 { " and " }
          <a href="/pots/{card.id}"><bdi>{card.name}</bdi></a>
        }
        ")"
      </span>
      :add(count, :this_firing) => <span>
        {if is_first { "Adding " } else { "adding " }}
        <PotsOf count={count} group_of={:this_firing}/> " (if any were left out)"
      </span>
      :add(count, group_of) => <span>
        {if is_first { "Firing " } else { "firing " }}
        <PotsOf count={count} group_of={group_of}/> " in another load"
      </span>
    }
  }
}
