// The kiln log, which the kiln leaders keep and every member reads.
import calls
import fields
import time
import server/backend { Staff, Tx, User }
import ./access
import ./account
import ./club_rules
import ./rows { Firing }
import ./state { State }

pub type FiringDetails = rows.FiringDetails

pub data ListedFiring { key id: Text, name: Text, date: time.Date, leader: Text, weather: Text }

pub ListedFiring is fields.Fields

// Gives the latest first. Of two on one day, that's the one that was recorded last.
export query list(user: User, db: State) -> List<ListedFiring> {
  listed = access.firings(db, access.member(user)).map((id, firing) => ListedFiring {
    id,
    name: firing.details.name,
    date: firing.details.date,
    leader: account.name_of(db, firing.leader_id),
    weather: firing.details.weather,
  })

  listed.sorted_by(firing => firing.date).reversed()
}

export mutation record(_: Staff, edit db: State, edit tx: Tx, details: FiringDetails) -> Text {
  check_date(details.date, tx.now)
  id = tx.new_id()
  db.firings.insert(id, Firing { leader_id: tx.user_id, details })
  id
}

fn check_date(date: time.Date, now: Moment) {
  if not club_rules.has_begun(date, now) {
    fail calls.invalid("That day hasn't come yet. Record a firing once it's done.", field: "date")
  }
}
