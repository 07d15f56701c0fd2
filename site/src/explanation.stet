// Why a pot disappointed: the verdict in words, and the two groups of pots that it rests on.
import icons { Icon }
import ../../share/scores { score_text, smallest_group }
import ../../src/diagnosis { Verdict }
import ../../src/gallery { Evidence, Group }
import ../../src/shelf { PotCard }
import ./pot_parts { glazes_text, ScoreBadge }
import ./quadrants { Quadrants }
import ./tiles { InCommon, PotTiles }

table headline(verdict: Verdict) -> Str {
  :glaze   => "It points to the glaze"
  :firing  => "It points to the firing"
  :both    => "It points to both the glaze and the firing"
  :neither => "It points to neither the glaze nor the firing"
  :too_few => "It's too soon to say why"
  :fine    => "There's nothing to explain"
}

table advice(verdict: Verdict) -> Str {
  :glaze            => "The load went well, and this glaze struggles on other days too. Look at the recipe, and try a variation on a test tile."
  :firing           => "This glaze does well on other days, and the rest of the load struggled too. Keep the recipe, and see what the kiln log says."
  :both             => "It was a hard day for a glaze that struggles anyway. Change one thing at a time, starting with the recipe."
  :neither          => "The load went well, and so does this glaze on other days. Think about how thickly it went on, where the pot stood, and how fast it reached the bin."
  :too_few or :fine => ""
}

pub view Explanation(pot: PotCard, verdict: Verdict, evidence: Evidence) {
  <div id="why" class="card finding verdict-{verdict.name}">
    <div class="stack">
      <h2>{headline(verdict)}</h2>
      if verdict is :too_few {
        <p>
          "An explanation needs at least {smallest_group} rated pots in each of the two groups below. This pot doesn't count in either."
        </p>
      } else {
        <p class="figures">
          "Other glazes in this firing scored " <strong>{figure(evidence.same_firing)}</strong>
          ". In other firings, {glazes_text(pot.glazes)} scored "
          <strong>{figure(evidence.together)}</strong> "."
        </p>
        <p>{advice(verdict)}</p>
        <small class="muted">
          "Under 3.0 is poor. This pot is left out of both figures. They're a pointer and not a proof, and can change as more ratings come in."
        </small>
      }
    </div>
    if verdict != :too_few
        and evidence.same_firing.score is some(across)
        and evidence.together.score is some(up) {
      <Quadrants verdict={verdict} firing_score={across} glaze_score={up}/>
    }
  </div>
  <div class="columns groups">
    <GroupPanel group={evidence.same_firing} shared={:firing}>
      <Icon name={icons.flame}/>"Other glazes in this firing"
    </GroupPanel>
    <GroupPanel group={evidence.together} shared={:glaze}>
      <Icon name={icons.paintbrush}/>"This glaze in other firings"
    </GroupPanel>
  </div>
}

fn figure(group: Group) -> Text { group.score.map(score => score_text(score)) else "" }

// A group can be big enough and still tell less than it seems to.
fn caution(pots: [PotCard], shared: InCommon) -> Text? {
  others =
    Set.of(pots.map(pot => if shared is :firing { glazes_text(pot.glazes) } else { pot.firing_id }))
  if pots.size < smallest_group or others.size > 1 { return none }
  other = if shared is :firing { "glaze" } else { "firing" }
  "These all share one other {other}, so their score may say more about that."
}

view GroupPanel(group: Group, shared: InCommon, children: view()) {
  live missing = smallest_group - Int(group.pots.size)

  <div class="stack group same-{shared.name}">
    <div class="row">
      <h3>children()</h3>
      <span class="muted end">{group.pots.size.with_noun("rated pot", "rated pots")}</span>
      if @missing <= 0 { <ScoreBadge score={group.score}/> }
    </div>
    <PotTiles pots={group.pots} shared={shared} first={6} shows_verdicts={false}/>
    if @missing > 0 {
      <p class="empty">"Needs {@missing.with_noun("more rated pot", "more rated pots")}"</p>
    }
    if caution(group.pots, shared) is some(text) { <small class="muted caution">{text}</small> }
  </div>
}
