// Giving a pot stars, and seeing everyone's.
import icons { Icon }
import ../../share/scores { Stars }
import ../../src/ratings { Opinions }
import ../../src/shelf { PotCard }
import ./pot_parts { ScoreBadge }

// The words keep everyone to the same scale, on which anything under three is a disappointment.
table meaning(stars: Stars) -> Str {
  1    => "Failed"
  2    => "Disappointing"
  3    => "Decent"
  4    => "Lovely"
  else => "Stunning"
}

// The choice shows at once, and goes back if the server refuses it.
pub view StarPicker(pot: PotCard, saved: Stars?) {
  live given = Server.ratings.rate.pending_for(pot.id)?.stars else saved else 0

  <div class="star-picker" role="group" aria-label="Your rating of {pot.name}">
    <div class="stars">
      for stars in 1..=5 {
        <button
          class="plain"
          class.lit={stars <= @given}
          aria-label="Give {pot.name} {stars.with_noun("star", "stars")}"
          aria-pressed={stars == @given}
          data-tip={meaning(stars)}
          on.click={Server.ratings.rate(pot.id, stars)}
        >
          <Icon name={icons.star}/>
        </button>
      }
    </div>
    <p class="row">
      if Stars.of(@given) is some(stars) {
        <strong>{meaning(stars)}</strong>
        <button
          class="link"
          aria-label="Take back your rating of {pot.name}"
          on.click={await Server.ratings.take_back(pot.id)}
        >
          "Take back"
        </button>
      } else {
        <span class="muted">"How is the surface?"</span>
      }
    </p>
  </div>
}

pub view RatingsCard(pot: PotCard, opinions: Opinions) {
  <div class="card ratings">
    <div class="overall">
      <ScoreBadge score={pot.score}/>
      <small class="muted">{opinions.stars.size.with_noun("rating", "ratings")}</small>
    </div>
    <ul class="spread">
      for stars in reverse 1..=5 {
        count = opinions.stars.count(it => it == stars)
        <li>
          <span>"{stars} {meaning(stars)}"</span>
          <span class="bar">
            <span style.width="{100 * count / max(1, opinions.stars.size)}%"></span>
          </span>
          <span class="number">{count}</span>
        </li>
      }
    </ul>
    <div class="yours">
      if pot.is_mine {
        <p class="muted">"This is your pot, so it's for the others to rate."</p>
      } else {
        <StarPicker pot={pot} saved={opinions.mine}/>
        <small class="muted">"Your name isn't shown with your rating."</small>
      }
    </div>
  </div>
}
