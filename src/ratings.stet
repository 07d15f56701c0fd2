// What members think of each other's surfaces.
import time
import server/backend { Now, Tx, User }
import server/private_rows { Private }
import ../share/scores { Stars }
import ./access
import ./plain
import ./rows { Rating }
import ./shelf { PotCard, Shelf }
import ./state { State }

// `stars` has everyone's, from the fewest to the most.
pub data Opinions { stars: List<Stars>, mine: Stars? }

export query of_pot(user: User, db: State, id: Text) -> Opinions {
  claim succeeds == (user.role >= 1)
  claim if succeeds { is_permutation(result.stars, plain.stars(db, id)) }

  member = access.member(user)
  Opinions {
    stars: access.unsigned_stars(db, member, id),
    mine: access.own_rating(db, member, id)?.stars,
  }
}

pub data FiringToRate { key id: Text, name: Text, date: time.Date, pots_left: Int }

// Pots go home with their potters, and a new member shouldn't be asked for years of ratings.
const days_to_ask = 90

// The recent firings that have pots for this member to rate, with the latest first.
export query to_do(user: User, db: State, now: Now) -> List<FiringToRate> {
  member = access.member(user)
  firing_ids = access.pots(db, member).map(((id, pot)) => {
    is_waiting = not member.is_potter_of(pot) and access.own_rating(db, member, id) is none
    if is_waiting { some(pot.details.firing_id) } else { none }
  })

  waiting = count_each(firing_ids).map((id, pots_left) => {
    firing = access.firing(db, member, id).details
    FiringToRate { id, name: firing.name, date: firing.date, pots_left }
  })

  first_day = time.date(now).day_number() - days_to_ask
  recent = waiting.filter(firing => firing.date.day_number() >= first_day)
  recent.sorted_by(firing => (firing.date, firing.id[..])).reversed()
}

// Counts how often each id comes, and skips the nones.
fn count_each(ids: [Text?]) -> Map<Text, Int> {
  var counts = Map<Text, Int>()
  for entry in ids {
    if entry is some(id) { counts.get_or_insert(id, 0) += 1 }
  }

  counts
}

pub data Entry { pot: PotCard, mine: Stars? }
pub data Sheet { firing: Text, entries: List<Entry> }

// Everyone else's pots in one firing. A new one comes last, so that it doesn't move the others.
export query sheet(user: User, db: State, id: Text) -> Sheet {
  claim if succeeds {
    every entry in result.entries { entry.pot.is_true_to(db) }
  }

  member = access.member(user)
  firing = access.firing(db, member, id).details.name
  cards =
    Shelf(db, member).cards(pot => pot.details.firing_id == id and not member.is_potter_of(pot))
  entries =
    cards.reversed().map(pot => Entry { pot, mine: access.own_rating(db, member, pot.id)?.stars })
  Sheet { firing, entries }
}

// A second rating of the same pot takes the place of the first.
export mutation rate(edit db: State, edit tx: Tx, pot_id: Text, stars: Stars) {
  spec key = (pot_id, old tx.user_id)

  // The rules would hold if every rating were refused, or saved with the wrong stars.
  claim succeeds
    == (old tx.role >= 1 and (old db).pots.row(pot_id) is some(pot) and pot.potter_id != key.1)
  claim if succeeds {
    db.ratings.row(key) is some(saved) and saved.owner == key.1 and plain.stars_in(saved) == stars
  }

  claim db.ratings.differs_only_at(old db.ratings, key)

  rater = access.caller(tx)
  access.check_may_rate(db, rater, pot_id)
  db.ratings.put((pot_id, rater.actor.id), Private(rater.actor.id, Rating { stars }))
}

export mutation take_back(edit db: State, edit tx: Tx, pot_id: Text) {
  spec key = (pot_id, old tx.user_id)

  claim succeeds == (old tx.role >= 1)
  claim if succeeds { db.ratings.row(key) is none }
  claim db.ratings.differs_only_at(old db.ratings, key)

  db.ratings.remove((pot_id, access.caller(tx).actor.id))
}
