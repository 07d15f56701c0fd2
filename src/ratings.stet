// What members think of each other's surfaces.
import server/backend { Tx, User }
import server/private_rows { Private }
import ../share/scores { Stars }
import ./access
import ./rows { Rating }
import ./state { State }

// `stars` has everyone's, from the fewest to the most.
pub data Opinions { stars: List<Stars>, mine: Stars? }

export query of_pot(user: User, db: State, id: Text) -> Opinions {
  member = access.member(user)
  Opinions {
    stars: access.unsigned_ratings(db, member, id).map(rating => rating.stars),
    mine: access.own_rating(db, member, id)?.stars,
  }
}

// A second rating of the same pot takes the place of the first.
export mutation rate(edit db: State, edit tx: Tx, pot_id: Text, stars: Stars) {
  rater = access.author(tx)
  access.check_may_rate(db, rater, pot_id)
  db.ratings.put((pot_id, rater.actor.id), Private(rater.actor.id, Rating { stars }))
}

export mutation take_back(edit db: State, edit tx: Tx, pot_id: Text) {
  db.ratings.remove((pot_id, access.author(tx).actor.id))
}
