// How a pot, its score and its verdict look, wherever they're shown.
import icons { Icon }
import ../../share/scores { is_poor, Score, score_text }
import ../../src/diagnosis { Verdict }
import ../../src/shelf { PotCard, WornGlaze }
import ./drawing { PotDrawing }

pub table verdict_label(verdict: Verdict) -> Str {
  :fine    => "Came out well"
  :too_few => "Too soon to say"
  :glaze   => "The glaze"
  :firing  => "The firing"
  :both    => "Both"
  :neither => "Neither"
}

pub view VerdictBadge(verdict: Verdict?) {
  if verdict is some(found) and found != :fine {
    <span class="badge verdict verdict-{found.name}">
      if found is :glaze | :both { <Icon name={icons.paintbrush}/> }
      if found is :firing | :both { <Icon name={icons.flame}/> }
      {verdict_label(found)}
    </span>
  }
}

pub view ScoreBadge(score: Score?) {
  if score is some(tenths) {
    <span class="score" class.poor={is_poor(tenths)}>{score_text(tenths)}</span>
  } else {
    <span class="score unrated">"Not rated"</span>
  }
}

pub fn glazes_text(glazes: [WornGlaze]) -> Text { glazes.map(it => it.name).join(" + ") }

// Each name is set apart, so that one which runs right to left doesn't turn the others round.
pub view GlazeNames(glazes: List<WornGlaze>, are_links: Bool = false) {
  for i, glaze in glazes {
    if i > 0 { " + " }
    if are_links {
      <a href="/glazes/{glaze.id}"><bdi>{glaze.name}</bdi></a>
    } else {
      <bdi>{glaze.name}</bdi>
    }
  }
}

pub view PotPicture(pot: PotCard) { <span class="picture"><PotImage pot={pot}/></span> }

// The pot's name is always beside this, so the image needs no words of its own.
pub view PotImage(pot: PotCard) {
  if pot.photo_version is some(version) {
    <img src="/photos/{pot.id}?v={version}" alt="" loading="lazy"/>
  } else {
    <PotDrawing shape={pot.shape} swatches={pot.glazes.map(it => it.swatch)}/>
  }
}
