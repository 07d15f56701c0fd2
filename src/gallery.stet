// Looking at the pots, and at why one of them disappointed.
import server/backend { User }
import ../share/scores { Score }
import ./access
import ./diagnosis { RatedPot }
import ./rows { PotDetails }
import ./shelf { PotCard, Shelf }
import ./state { State }

export query all_pots(user: User, db: State) -> List<PotCard> {
  member = access.member(user)
  Shelf(db, member).cards((_, _) => true)
}

// The pots that a poor one is compared with, on one side.
pub data Group { pots: List<PotCard>, score: Score? }

pub data Evidence { same_firing: Group, same_glaze: Group }

// Only a poorly rated pot has `evidence`.
pub data PotPage {
  card: PotCard,
  details: PotDetails,
  evidence: Evidence?,
  may_edit: Bool,
  may_remove: Bool,
  is_glaze_fixed: Bool,
}

export query one_pot(user: User, db: State, id: Text) -> PotPage {
  member = access.member(user)
  (pot, pots) = (access.pot(db, member, id), Shelf(db, member))
  PotPage {
    card: pots.card(id, pot),
    details: pot.details,
    evidence: evidence_about(pots, id, pot),
    may_edit: member.may_change(pot.potter_id),
    may_remove: access.may_remove_pot(db, member, id, pot),
    is_glaze_fixed: not access.may_change_glaze(db, member, id),
  }
}

fn evidence_about(pots: Shelf, id: Str, pot: rows.Pot) -> Evidence? {
  found = try pots.diagnose(id, pot)
  if found.verdict is :fine { return none }
  Evidence {
    same_firing: group(pots, found.same_firing),
    same_glaze: group(pots, found.same_glaze),
  }
}

fn group(pots: Shelf, compared: [RatedPot]) -> Group {
  ids = Set.of(compared.map(pot => pot.id))
  Group { pots: pots.cards((id, _) => ids.has(id)), score: diagnosis.group_score(compared) }
}
