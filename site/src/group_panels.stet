// The groups that a poor pot is compared with, each with its pots.
import icons { Icon }
import ../../share/scores { smallest_group }
import ../../src/diagnosis { Verdict }
import ../../src/gallery { Evidence, Group }
import ../../src/shelf { PotCard }
import ./pot_parts { ScoreBadge }
import ./tiles { InCommon, PotTiles }

pub fn alone_group(evidence: Evidence, glaze_id: Str) -> read Group? {
  evidence.alone.first_where(it => it.glaze_id == glaze_id)?.group
}

pub view GroupPanels(pot: PotCard, verdict: Verdict, evidence: Evidence) {
  live is_explained = verdict != :too_few

  <div class="columns groups">
    <GroupPanel
      group={evidence.same_firing}
      shared={:firing}
      is_explained={@is_explained}
      decides={true}
    >
      "Other glazes in this firing"
    </GroupPanel>
    <GroupPanel
      group={evidence.together}
      shared={:glaze}
      is_explained={@is_explained}
      decides={evidence.basis is some(:together)}
    >
      if pot.glazes.size == 1 {
        "This glaze in other firings"
      } else {
        "These glazes together in other firings"
      }
    </GroupPanel>
  </div>
  if not evidence.alone.is_empty() {
    <div class="columns groups alone">
      for glaze in pot.glazes {
        group = alone_group(evidence, glaze.id) else continue
        <GroupPanel
          group={group}
          shared={:glaze}
          is_explained={@is_explained}
          decides={evidence.basis is some(:alone)}
        >
          <bdi>{glaze.name}</bdi> " alone in other firings"
        </GroupPanel>
      }
    </div>
  }
}

// A group can be big enough and still tell less than it seems to.
fn caution(pots: [PotCard], shared: InCommon) -> Text? {
  if pots.size < smallest_group { return none }
  if shared is :glaze {
    if pots.any(pot => pot.firing_id != pots[0].firing_id) { return none }
    return "These all share one other firing, so their score may say more about that."
  }

  match pots[0].glazes.count(glaze => pots.all(pot => pot.glazes.has(glaze))) {
    0 => none
    1 => "These all share one other glaze, so their score may say more about that."
    else => "These all share the same other glazes, so their score may say more about those."
  }
}

view GroupPanel(
  group: Group,
  shared: InCommon,
  is_explained: Bool,
  decides: Bool,
  children: view(),
) {
  live missing = smallest_group - Int(group.pots.size)

  <div class="stack group same-{shared.name}" class.decided={is_explained and decides}>
    <div class="row">
      <h3>
        <Icon name={if shared is :firing { icons.flame } else { icons.paintbrush }}/>
        <span>children()</span>
      </h3>
      if is_explained and decides { <span class="badge primary">"Decided"</span> }
      <span class="muted end">{group.pots.size.with_noun("rated pot", "rated pots")}</span>
      if @missing <= 0 { <ScoreBadge score={group.score}/> }
    </div>
    <PotTiles pots={group.pots} shared={shared} first={6} shows_verdicts={false}/>
    if @missing > 0 and is_explained {
      <p class="empty">"Too few rated pots to count"</p>
    } else if @missing > 0 {
      <p class="empty">"Needs {@missing.with_noun("more rated pot", "more rated pots")}"</p>
    }
    if caution(group.pots, shared) is some(text) { <small class="muted caution">{text}</small> }
  </div>
}
