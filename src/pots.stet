// Adding a pot, correcting it and removing it.
import calls { Edit, Seen }
import server/backend { Tx }
import ../share/groups { are_same_glazes }
import ../share/names
import ./access
import ./rows { Pot }
import ./state { State }

pub type PotDetails = rows.PotDetails
pub type PotEntry = rows.PotEntry

export mutation add(edit db: State, edit tx: Tx, entry: PotEntry) -> Text {
  // The rules would hold if it went to some other member than the one who was chosen.
  claim if succeeds {
    db.pots.row(result)?.potter_id == (entry.potter_id else old tx.user_id)
  }

  caller = access.caller(tx)
  potter_id = access.chosen_potter(tx.members, caller, caller.actor.id, entry)
  names.check_can_be_read(entry.details.name, field: "details.name")
  check_sources(db, entry.details)
  id = tx.new_id()
  db.pots.insert(id, Pot { potter_id, details: entry.details })
  id
}

export mutation correct(edit db: State, edit tx: Tx, id: Text, change: Edit<PotEntry>) -> PotEntry {
  // Whoever's it becomes, it keeps its photo and its ratings, and no other row changes.
  claim identical(db.pots.row(id)?.photo, (old db).pots.row(id)?.photo)
  claim db.pots.differs_only_at(old db.pots, id)
  claim identical(db, State { ..old db, pots: db.pots })

  caller = access.caller(tx)
  saved = access.pot_to_change(db, caller, id)
  entry = change.over(caller.entry_for(saved))
  potter_id = access.chosen_potter(tx.members, caller, saved.potter_id, entry)
  if potter_id != saved.potter_id and not access.may_change_potter(db, caller, id) {
    fail calls.invalid("This pot has been rated, so its potter is fixed.", field: "potter_id")
  }

  details = entry.details
  if details.name != saved.details.name {
    names.check_can_be_read(details.name, field: "details.name")
  }

  check_sources(db, details)
  if not access.may_change_evidence(db, caller, id) {
    if not are_same_glazes(details.glaze_ids, saved.details.glaze_ids) {
      fail calls.forbidden("This pot has been rated, so only a kiln leader can change its glazes.")
    }

    if details.firing_id != saved.details.firing_id {
      fail calls.forbidden("This pot has been rated, so only a kiln leader can change its firing.")
    }
  }

  pot = Pot { ..saved, potter_id, details }
  db.pots.put(id, pot)
  caller.entry_for(pot)
}

export mutation remove(edit db: State, edit tx: Tx, id: Text, seen: Seen<PotDetails>) {
  caller = access.caller(tx)
  pot = access.pot_to_change(db, caller, id)
  seen.check_unchanged(pot.details)
  if not access.may_remove_pot(db, caller, id, pot) {
    fail calls.forbidden("This pot has been rated, so only a kiln leader can remove it.")
  }

  if db.is_rated(id) { _ = db.ratings.remove_range(:under(id)) }
  db.pots.remove(id)
}

// Any of them may have been removed while the form was open.
fn check_sources(db: State, details: PotDetails) {
  if not db.firings.has(details.firing_id) {
    fail calls.invalid("Choose a firing from the log.", field: "details.firing_id")
  }

  if not details.glaze_ids.all(id => db.glazes.has(id)) {
    fail calls.invalid("Choose each glaze from the book.", field: "details.glaze_ids")
  }
}
