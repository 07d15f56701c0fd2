// The kiln log, which the kiln leaders keep and every member reads.
import calls { Edit, Seen }
import fields
import time
import server/backend { Tx, User }
import ../share/names
import ../share/scores { Score }
import ./access
import ./account
import ./club_rules
import ./plain
import ./rows { Firing }
import ./shelf { PotCard, Shelf }
import ./state { State }

pub type FiringDetails = rows.FiringDetails

pub data ListedFiring {
  key id: Text,
  name: Text,
  date: time.Date,
  leader: Text,
  weather: Text,
  pot_count: Int,
  score: Score?,
}

pub ListedFiring is fields.Fields

spec fn ListedFiring.is_true_to(self, db: State) -> Bool {
  pots = db.pots.entries().filter(((_, pot)) => pot.details.firing_id == @id)
  @pot_count == pots.size and @score == plain.average(plain.scores_of(db, pots))
}

// Gives the latest first. Of two on one day, that's the one that was recorded last.
export query list(user: User, db: State) -> List<ListedFiring> {
  claim if succeeds {
    every line in result { line.is_true_to(db) }
  }

  claim succeeds == (user.role >= 1)
  claim if succeeds {
    every (id, _) in db.firings.entries() {
      any line in result { line.id == id }
    }
  }

  member = access.member(user)
  tallies = Shelf(db, member).tallies(pot => some(pot.firing_id))
  listed = access.firings(db, member).map((id, firing) => ListedFiring {
    id,
    name: firing.details.name,
    date: firing.details.date,
    leader: account.name_of(db, firing.leader_id),
    weather: firing.details.weather,
    pot_count: tallies.get(id)?.pot_count else 0,
    score: tallies.get(id)?.score(),
  })

  prove every line in listed { line.is_true_to(db) }
  prove every (id, _) in db.firings.entries() {
    any line in listed { line.id == id }
  }

  listed.sorted_by(firing => firing.date).reversed()
}

pub data FiringPage { details: FiringDetails, leader: Text, pots: List<PotCard> }

export query one(user: User, db: State, id: Text) -> FiringPage {
  claim if succeeds {
    shelf.are_cards_of(result.pots, db, pot => pot.details.firing_id == id)
  }

  member = access.member(user)
  firing = access.firing(db, member, id)
  FiringPage {
    details: firing.details,
    leader: account.name_of(db, firing.leader_id),
    pots: Shelf(db, member).cards(pot => pot.details.firing_id == id),
  }
}

export mutation record(edit db: State, edit tx: Tx, details: FiringDetails) -> Text {
  access.check_keeps_log(access.caller(tx))
  names.check_can_be_read(details.name)
  check_date(details.date, tx.now)
  check_is_not_logged(db, details)
  id = tx.new_id()
  db.firings.insert(id, Firing { leader_id: tx.user_id, details })
  id
}

export mutation correct(
  edit db: State,
  edit tx: Tx,
  id: Text,
  change: Edit<FiringDetails>,
) -> FiringDetails {
  caller = access.caller(tx)
  access.check_keeps_log(caller)
  saved = access.firing(db, caller, id)
  details = change.over(saved.details)
  if details.name != saved.details.name { names.check_can_be_read(details.name) }
  check_date(details.date, tx.now)
  if details.day_and_name() != saved.details.day_and_name() { check_is_not_logged(db, details) }
  db.firings.put(id, Firing { ..saved, details })
  details
}

export mutation remove(edit db: State, edit tx: Tx, id: Text, seen: Seen<FiringDetails>) {
  caller = access.caller(tx)
  access.check_keeps_log(caller)
  seen.check_unchanged(access.firing(db, caller, id).details)
  if db.firing_has_pots(id) {
    fail calls.invalid("This firing has pots, so it stays in the log.")
  }

  db.firings.remove(id)
}

fn check_date(date: time.Date, now: Moment) {
  if date.year < 1950 {
    fail calls.invalid("Check the year. A firing can't be earlier than 1950.", field: "date")
  }

  if not club_rules.has_begun(date, now) {
    fail calls.invalid("That day hasn't come yet. Record a firing once it's done.", field: "date")
  }
}

// A load that two leaders both recorded would have its pots split, and pass for two firings.
fn check_is_not_logged(db: State, details: FiringDetails) {
  if db.firings.count_by(it => it.day_and_name, details.day_and_name()) > 0 {
    fail calls.invalid("That day already has a firing of that name.", field: "name")
  }
}
