// The groups that a poor pot is compared with, each with its pots.
import icons { Icon }
import ../../share/scores { smallest_group }
import ../../src/diagnosis { Basis, Verdict }
import ../../src/gallery { Comparison, Group }
import ../../src/shelf { PotCard }
import ./pot_parts { ScoreBadge }
import ./shortfall { alone_group, GroupOf, PotsOf, Shortfall }
import ./tiles { InCommon, PotTiles }

// A group's part in the verdict. The last two are for when it's too soon to say, and one is `spare`
// if the glazing can already be judged without it.
type Part = decided | passed_over | wanted | spare

// `is_chosen` is whether the verdict goes by the group, and is none until that's known.
table part(verdict: Verdict, is_chosen: Bool?) -> Part {
  :too_few | some(false) => :spare
  :too_few | _           => :wanted
  _        | some(true)  => :decided
  _        | _           => :passed_over
}

pub view GroupPanels(pot: PotCard, verdict: Verdict, comparison: Comparison) {
  live has_one_glaze = pot.glazes.size == 1

  fn part_of(basis: Basis) -> Part { part(verdict, comparison.basis.map(it => it == basis)) }

  <div class="columns groups">
    <GroupPanel group={comparison.same_firing} group_of={:this_firing} part={part(verdict, true)}>
      "Other glazes in this firing"
    </GroupPanel>
    <GroupPanel
      group={comparison.together}
      group_of={:glazes(pot.glazes)}
      part={part_of(:together)}
    >
      if @has_one_glaze {
        "This glaze in other firings"
      } else {
        "These glazes together in other firings"
      }
    </GroupPanel>
  </div>
  if not @has_one_glaze {
    <div class="columns groups alone">
      for glaze in pot.glazes {
        group = alone_group(comparison, glaze.id)
        <GroupPanel group={group} group_of={:glazes([glaze])} part={part_of(:alone)}>
          <bdi>{glaze.name}</bdi> " alone in other firings"
        </GroupPanel>
      }
    </div>
  }
}

// A group can be big enough and still tell less than it seems to.
fn caution(pots: [PotCard], shared: InCommon) -> Text? {
  if pots.size < smallest_group { return none }
  if shared is :glaze {
    if pots.any(pot => pot.firing_id != pots[0].firing_id) { return none }
    return "These all share one other firing, so their score may say more about that."
  }

  match pots[0].glazes.count(glaze => pots.all(pot => pot.glazes.has(glaze))) {
    0 => none
    1 => "These all share one other glaze, so their score may say more about that."
    else => "These all share the same other glazes, so their score may say more about those."
  }
}

view GroupPanel(group: Group, group_of: GroupOf, part: Part, children: view()) {
  live shared: InCommon = if group_of is :this_firing { :firing } else { :glaze }
  live shortfall = Shortfall.of(group)
  live missing = @shortfall.total()

  <div class="stack group same-{@shared.name}">
    <div class="row">
      <h3>
        <Icon name={if @shared is :firing { icons.flame } else { icons.paintbrush }}/>
        <span>children()</span>
      </h3>
      if part is :decided { <span class="badge primary">"Decided"</span> }
      <span class="muted end">{group.pots.size.with_noun("rated pot", "rated pots")}</span>
      if @missing == 0 { <ScoreBadge score={group.score}/> }
    </div>
    <PotTiles pots={group.pots} shared={@shared} first={6} shows_verdicts={false}/>
    if @missing > 0 and part is :passed_over {
      <p class="empty">"Too few rated pots to count"</p>
    } else if @missing > 0 {
      <p class="empty">"Needs {@missing.with_noun("more rated pot", "more rated pots")}"</p>
      if not group.waiting.is_empty() {
        <div class="stack waiting">
          <p>"Waiting to be rated:"</p>
          <PotTiles pots={group.waiting} shared={@shared} first={6}/>
        </div>
      }
      if @shortfall.to_add > 0 {
        <WhatToAdd count={@shortfall.to_add} group_of={group_of}/>
      }
      if part is :spare {
        <small class="muted spare">"The glazes can be judged without this group."</small>
      }
    }
    if caution(group.pots, @shared) is some(text) { <small class="muted caution">{text}</small> }
  </div>
}

view WhatToAdd(count: Int, group_of: GroupOf) {
  if group_of is :this_firing {
    <p class="muted">
      "Too few such pots have been added from this firing. Add any that were left out."
    </p>
  } else {
    <p class="to-fire">"Fire " <PotsOf count={count} group_of={group_of}/> " in another load."</p>
  }
}
