// What the saved rows say about each pot, for claims to compare the replies with. None of this
// runs, and it mustn't call the code that it judges, or one slip would change both.
import server/private_rows { Private }
import ../share/scores { Score, Stars }
import ./diagnosis { RatedPot }
import ./rows { Pot, Rating }
import ./state { State }

// A row always opens for its owner, so the 1 is never used.
pub spec fn stars_in(stored: Private<Rating>) -> Stars {
  stored.read(private_rows.read_as(stored.owner))?.stars else 1
}

// The stars of each saved rating of a pot.
pub spec fn stars(db: State, pot_id: Str) -> [Stars] {
  db.ratings.entries().filter(((key, _)) => key.0 == pot_id).map(((_, stored)) => stars_in(stored))
}

// The nearest whole number of tenths, with a half going up.
pub spec fn mean(tenths: Int, count: Int) -> Score? {
  if count > 0 { Score.of((2 * tenths + count) / (2 * count)) } else { none }
}

pub spec fn score(db: State, pot_id: Str) -> Score? {
  opaque

  mean(10 * stars(db, pot_id).sum(), stars(db, pot_id).size)
}

pub spec fn rated_pot(db: State, id: Text, pot: Pot) -> RatedPot? {
  RatedPot {
    id,
    firing_id: pot.details.firing_id,
    glaze_id: pot.details.glaze_id,
    score: try score(db, id),
  }
}

pub spec fn rated_pots(db: State) -> [RatedPot] {
  opaque

  db.pots.entries().filter_map(((id, pot)) => rated_pot(db, id, pot))
}

pub proof fn a_pot_has_a_score_just_when_it_has_a_rating(db: State, id: Text) {
  claim (score(db, id) is not none)
    == any key: (Text, Text) { key.0 == id and db.ratings.row(key) is not none }
}

pub proof fn each_rated_pot_is_listed_once(db: State) {
  claim rated_pots(db).all_distinct(it => it.id)
  claim every id: Text {
    if db.pots.row(id) is not none and score(db, id) is not none {
      any it in rated_pots(db) { it.id == id }
    }
  }

  claim every it in rated_pots(db) {
    db.pots.row(it.id) is some(pot)
      and it.firing_id == pot.details.firing_id
      and it.glaze_id == pot.details.glaze_id
      and score(db, it.id) == it.score
  }

  prove rated_pots(db).strictly_sorted((a, b) => a.id < b.id) by {
    rated_pots_stay_in_order(db, db.pots.entries())
  }
}

proof fn rated_pots_stay_in_order(db: State, pots: [(Text, Pot)]) {
  require pots.strictly_sorted((a, b) => a.0 < b.0)

  spec rated = pots.filter_map(((id, pot)) => rated_pot(db, id, pot))

  claim every it in rated {
    any row in pots { row.0 == it.id }
  }

  claim rated.strictly_sorted((a, b) => a.id < b.id)

  if pots.size > 0 { rated_pots_stay_in_order(db, pots[..pots.size - 1]) }
}
