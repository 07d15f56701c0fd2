// What the first screen shows.
import time
import server/backend { User }
import ./access
import ./rows { Firing }
import ./shelf { PotCard, Shelf, Tally }
import ./state { State }

const firings_per_page = 6

pub data GridFiring { key id: Text, name: Text, date: time.Date }

// A run of firings, with the latest first, and their pots.
pub data Grid { firings: List<GridFiring>, pots: List<PotCard>, has_earlier: Bool }

// Page 0 has the latest firings. Those that have no pots are left out.
export query grid(user: User, db: State, page: u16) -> Grid {
  claim if succeeds {
    shelf.are_cards_of(
      result.pots,
      db,
      pot => result.firings.any(it => it.id == pot.details.firing_id),
    )
  }

  member = access.member(user)
  all = Shelf(db, member)
  (firings, has_earlier) =
    page_of(access.firings(db, member), all.tallies(pot => some(pot.firing_id)), page)
  pots = all.cards(pot => firings.any(it => it.id == pot.details.firing_id))
  Grid { firings, pots, has_earlier }
}

// Also returns whether there are earlier firings.
fn page_of(
  log: Map<Text, Firing>,
  tallies: Map<Text, Tally>,
  page: u16,
) -> (List<GridFiring>, Bool) {
  latest_first = log
    .map((id, firing) => GridFiring { id, name: firing.details.name, date: firing.details.date })
    .filter(firing => tallies.has(firing.id))
    .sorted_by(firing => firing.date)
    .reversed()

  start = min(Int(page) * firings_per_page, latest_first.size)
  end = min(start + firings_per_page, latest_first.size)
  (latest_first[start..end], end < latest_first.size)
}
