// How a pot, its score and its verdict look, wherever they're shown.
import icons { Icon }
import ../../share/scores { is_poor, Score, score_text }
import ../../src/diagnosis { Verdict }
import ../../src/shelf { PotCard }
import ./drawing { PotDrawing }

pub table verdict_label(verdict: Verdict) -> Str {
  :fine    => "Came out well"
  :too_few => "Too soon to say"
  :glaze   => "The glaze"
  :firing  => "The firing"
  :both    => "Both"
  :neither => "Neither"
}

pub view VerdictBadge(verdict: Verdict?) {
  if verdict is some(found) and found != :fine {
    <span class="badge verdict verdict-{found.name}">
      if found is :glaze | :both { <Icon name={icons.paintbrush}/> }
      if found is :firing | :both { <Icon name={icons.flame}/> }
      {verdict_label(found)}
    </span>
  }
}

pub view ScoreBadge(score: Score?) {
  if score is some(tenths) {
    <span class="score" class.poor={is_poor(tenths)}>{score_text(tenths)}</span>
  } else {
    <span class="score unrated">"Not rated"</span>
  }
}

pub view PotPicture(pot: PotCard) { <span class="picture"><PotImage pot={pot}/></span> }

// The pot's name is always beside this, so the image needs no words of its own.
pub view PotImage(pot: PotCard) {
  if pot.photo_version is some(version) {
    <img src="/photos/{pot.id}?v={version}" alt="" loading="lazy"/>
  } else {
    <PotDrawing shape={pot.shape} swatch={pot.swatch}/>
  }
}

// A glaze can have years of pots, so only the `first` few show until more are asked for.
pub view PotTiles(pots: List<PotCard>, first: Size = 24, shows_verdicts: Bool = true) {
  var shows_all = false

  if not pots.is_empty() {
    <ul class="tiles">
      for i, pot in pots if @shows_all or i < first {
        <PotTile pot={pot} shows_verdict={shows_verdicts}/>
      }
    </ul>
  }
  if pots.size > first and not @shows_all {
    <p><button on.click={@shows_all = true}>"Show all {pots.size}"</button></p>
  }
}

view PotTile(pot: PotCard, shows_verdict: Bool) {
  <li class="card tile">
    <PotPicture pot={pot}/>
    <div class="caption">
      <a href="/pots/{pot.id}">{pot.name}</a>
      <small class="muted">"{pot.glaze} · {pot.firing}"</small>
      <p class="row">
        <ScoreBadge score={pot.score}/>
        if shows_verdict { <VerdictBadge verdict={pot.verdict}/> }
      </p>
    </div>
  </li>
}

// All the pots of a firing or a glaze, under their average.
pub view PotsWithAverage(pots: List<PotCard>, empty: Str) {
  <div class="stack wide">
    <div class="row">
      <h2>{pots.size.with_noun("pot", "pots")}</h2>
      if scores.average(pots.filter_map(pot => pot.score)) is some(score) {
        <span class="muted average end">"Average " <ScoreBadge score={score}/></span>
      }
    </div>
    if pots.is_empty() { <p class="empty">{empty}</p> }
    <PotTiles pots={pots}/>
  </div>
}
