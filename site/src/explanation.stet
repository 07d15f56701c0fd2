// Why a pot disappointed: the verdict in words, and the groups of pots that it rests on.
import ../../share/scores { Score, score_text, smallest_group }
import ../../src/diagnosis { Verdict }
import ../../src/gallery { Comparison, Group }
import ../../src/shelf { PotCard }
import ./group_panels { GroupPanels }
import ./next_steps { NextSteps }
import ./pot_parts { GlazeNames }
import ./quadrants { Quadrants }
import ./shortfall { alone_group }

// What the words about a pot's glazing rest on. `named` is for several glazes, with a culprit.
type Grounds = one_glaze | named | together | alone

fn grounds_of(pot: PotCard, comparison: Comparison) -> Grounds {
  if pot.glazes.size == 1 { return :one_glaze }
  if not comparison.culprit_ids.is_empty() { return :named }
  if comparison.basis is some(:together) { :together } else { :alone }
}

table headline(verdict: Verdict, grounds: Grounds) -> Str {
  :glaze   | :together => "It points to the glazes together"
  :glaze   | _         => "It points to the glaze"
  :firing  | _         => "It points to the firing"
  :both    | :together => "It points to both the glazes together and the firing"
  :both    | _         => "It points to both the glaze and the firing"
  :neither | _         => "It points to neither the glaze nor the firing"
  :too_few | _         => "It's too soon to say why"
  :fine    | _         => "There's nothing to explain"
}

table advice(verdict: Verdict, grounds: Grounds) -> Str {
  :glaze            | :one_glaze => "The load went well, and this glaze struggles on other days too. Look at the recipe, and try a variation on a test tile."
  :glaze            | :together  => "The load went well, and these glazes struggle together on other days too. No one of them has been shown to do poorly alone. Try them in another order, or with less overlap, on a test tile."
  :glaze            | _          => "The load went well. A glaze that struggles even alone is the place to start, so look at its recipe, and try a variation on a test tile."
  :firing           | :one_glaze => "This glaze does well on other days, and the rest of the load struggled too. Keep the recipe, and see what the kiln log says."
  :firing           | :together  => "These glazes do well together on other days, and the rest of the load struggled too. Keep the combination, and see what the kiln log says."
  :firing           | _          => "Each of these glazes does well alone on other days, and the rest of the load struggled too. Keep the recipes, and see what the kiln log says."
  :both             | :one_glaze => "It was a hard day for a glaze that struggles anyway. Change one thing at a time, starting with the recipe."
  :both             | :together  => "It was a hard day for glazes that struggle together anyway. No one of them has been shown to do poorly alone. Change one thing at a time, starting with how they're combined."
  :both             | _          => "It was a hard day for glazes that don't all do well anyway. Change one thing at a time, starting with a recipe that struggles even alone."
  :neither          | :one_glaze => "The load went well, and so does this glaze on other days. Think about how thickly it went on, where the pot stood, and how fast it reached the bin."
  :neither          | :together  => "The load went well, and so do these glazes together on other days. Think about how thickly they went on, where the pot stood, and how fast it reached the bin."
  :neither          | _          => "The load went well, and so does each of these glazes alone on other days. Think about how they overlapped, where the pot stood, and how fast it reached the bin."
  :too_few or :fine | _          => ""
}

pub view Explanation(pot: PotCard, verdict: Verdict, comparison: Comparison) {
  live grounds = grounds_of(pot, comparison)

  <div id="why" class="card finding verdict-{verdict.name}">
    <div class="stack">
      <h2>{headline(verdict, @grounds)}</h2>
      if verdict is :too_few {
        <WhatIsNeeded pot={pot} comparison={comparison}/>
      } else {
        <Figures pot={pot} comparison={comparison}/>
        <Culprits pot={pot} ids={comparison.culprit_ids}/>
        <p class="advice">{advice(verdict, @grounds)}</p>
        <small class="muted">
          "Under 3.0 is poor. This pot is left out of every figure. They're a pointer and not a proof, and can change as more ratings come in."
        </small>
      }
    </div>
    if verdict != :too_few
        and comparison.same_firing.score is some(across)
        and deciding_score(comparison) is some(up) {
      <Quadrants
        verdict={verdict}
        firing_score={across}
        glaze_score={up}
        glaze_axis={glaze_axis(pot, comparison)}
      />
    }
  </div>
  <GroupPanels pot={pot} verdict={verdict} comparison={comparison}/>
}

// One poor alone group is enough for blame, so when those decide, it's by the lowest.
fn deciding_score(comparison: Comparison) -> Score? {
  match try comparison.basis {
    :together => comparison.together.score
    :alone => comparison.alone.filter_map(it => it.group.score).min()
  }
}

fn glaze_axis(pot: PotCard, comparison: Comparison) -> Str {
  if pot.glazes.size == 1 { return "This glaze in other firings" }
  if comparison.basis is some(:together) {
    "Together in other firings"
  } else {
    "Weakest glaze alone in other firings"
  }
}

view WhatIsNeeded(pot: PotCard, comparison: Comparison) {
  if pot.glazes.size == 1 {
    <p>
      "An explanation needs at least {smallest_group} rated pots in each of the two groups below. This pot doesn't count in either."
    </p>
  } else {
    <NextSteps pot={pot} comparison={comparison}/>
  }
}

view Culprits(pot: PotCard, ids: List<Text>) {
  if not ids.is_empty() {
    <p class="culprits">
      if ids.size == 1 { "The glaze to look at: " } else { "The glazes to look at: " }
      for i, glaze in pot.glazes.filter(it => ids.has(it.id)) {
        if i > 0 { ", " }
        <a href="/glazes/{glaze.id}"><bdi>{glaze.name}</bdi></a>
      }
    </p>
  }
}

view Figures(pot: PotCard, comparison: Comparison) {
  <p class="figures">
    "Other glazes in this firing scored " <strong>{figure(comparison.same_firing)}</strong>
    ". In other firings, "
    if comparison.basis is some(:together) {
      <GlazeNames glazes={pot.glazes}/> " scored " <strong>{figure(comparison.together)}</strong>
      if pot.glazes.size > 1 {
        " together. That group counts, so it decides about the glazing"
      }
    } else {
      for i, glaze in pot.glazes {
        group = alone_group(comparison, glaze.id)
        if i > 0 {
          if i == pot.glazes.size - 1 { ", and " } else { ", " }
        }
        <bdi>{glaze.name}</bdi> " alone scored " <strong>{figure(group)}</strong>
      }
      ". Too few have worn them together, so the alone groups decide about the glazing"
    }
    "."
  </p>
}

fn figure(group: Group) -> Text { group.score.map(score => score_text(score)) else "" }
