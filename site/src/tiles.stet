// Pots laid out as tiles, each of which leads to its pot.
import locale
import ../../share/scores
import ../../src/shelf { PotCard }
import ./pot_parts { GlazeNames, PotPicture, ScoreBadge, VerdictBadge }

// What all the pots have in common, which each tile then needn't repeat.
pub type InCommon = nothing | firing | glaze

// The average of the rated ones, at the end of a heading's row.
pub view Average(label: Str, pots: List<PotCard>) {
  if scores.average(pots.filter_map(pot => pot.score)) is some(score) {
    <span class="muted average end">"{label} " <ScoreBadge score={score}/></span>
  }
}

// A glaze can have years of pots, so only the `first` few show until more are asked for.
pub view PotTiles(
  pots: List<PotCard>,
  shared: InCommon = :nothing,
  first: Size = 24,
  shows_verdicts: Bool = true,
) {
  var shows_all = false

  if not pots.is_empty() {
    <ul class="tiles">
      for i, pot in pots if @shows_all or i < first {
        <PotTile pot={pot} shared={shared} shows_verdict={shows_verdicts}/>
      }
    </ul>
  }
  if pots.size > first and not @shows_all {
    <p><button on.click={@shows_all = true}>"Show all {pots.size}"</button></p>
  }
}

view PotTile(pot: PotCard, shared: InCommon, shows_verdict: Bool) {
  <li class="card tile">
    <PotPicture pot={pot}/>
    <div class="caption">
      <a href="/pots/{pot.id}">{pot.name}</a>
      if shared != :glaze {
        <small class="muted"><GlazeNames glazes={pot.glazes}/></small>
      }
      if shared != :firing {
        <small class="muted">"{pot.firing} · {locale.date(pot.date)}"</small>
      }
      <p class="row">
        <ScoreBadge score={pot.score}/>
        if shows_verdict { <VerdictBadge verdict={pot.verdict}/> }
      </p>
    </div>
  </li>
}
