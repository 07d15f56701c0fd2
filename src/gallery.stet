// Looking at the pots, and at why one of them disappointed.
import server/backend { User }
import ../share/scores { Score }
import ./access
import ./diagnosis { RatedPot }
import ./plain
import ./rows { PotDetails }
import ./shelf { PotCard, Shelf }
import ./state { State }

export query all_pots(user: User, db: State) -> List<PotCard> {
  claim if user.role >= 1 and db.has_no_stray_pots() { succeeds }
  claim if succeeds { shelf.are_cards_of(result, db, _ => true) }

  member = access.member(user)
  Shelf(db, member).all_cards()
}

// The pots that a poor one is compared with, on one side.
pub data Group { pots: List<PotCard>, score: Score? }

// It has one true card for each of these pots, and their average.
spec fn Group.shows(self, db: State, compared: [RatedPot]) -> Bool {
  is_permutation(@pots.map(it => it.id), compared.map(it => it.id))
    and @score == plain.group_score(compared)
    and every card in @pots { card.is_true_to(db) }
}

pub data Evidence { same_firing: Group, same_glaze: Group }

spec fn Evidence.is_about(self, db: State, pot: PotDetails) -> Bool {
  @same_firing.shows(db, plain.same_firing(db, pot))
    and @same_glaze.shows(db, plain.same_glaze(db, pot))
}

// Only a poorly rated pot has `evidence`.
pub data PotPage {
  card: PotCard,
  details: PotDetails,
  evidence: Evidence?,
  may_edit: Bool,
  may_remove: Bool,
  is_evidence_fixed: Bool,  // its firing, its glaze and any photo that it has
}

export query one_pot(user: User, db: State, id: Text) -> PotPage {
  claim if user.role >= 1 and db.has_no_stray_pots() and db.pots.row(id) is not none { succeeds }
  claim if succeeds {
    result.card.id == id
      and result.card.is_true_to(db)
      and db.pots.row(id)?.details == result.details
  }

  claim if succeeds {
    (result.evidence is not none) == (result.card.score is some(score) and score < 30)
  }

  claim if succeeds and result.evidence is some(evidence) { evidence.is_about(db, result.details) }

  member = access.member(user)
  (pot, pots) = (access.pot(db, member, id), Shelf(db, member))
  PotPage {
    card: pots.card(id, pot),
    details: pot.details,
    evidence: evidence_about(pots, id, pot),
    may_edit: member.may_change(pot.potter_id),
    may_remove: access.may_remove_pot(db, member, id, pot),
    is_evidence_fixed: not access.may_change_evidence(db, member, id),
  }
}

fn evidence_about(pots: Shelf, id: Str, pot: rows.Pot) -> Evidence? {
  proved require pots.db.pots.row(id) is not none

  claim if pots.db.has_no_stray_pots() { succeeds }
  claim if succeeds {
    (result is not none) == (plain.score(pots.db, id) is some(score) and score < 30)
  }

  claim if succeeds and result is some(evidence) { evidence.is_about(pots.db, pot.details) }

  proof plain.each_rated_pot_is_listed_once(pots.db)
  found = try pots.diagnose(id, pot)
  if found.verdict is :fine { return none }
  Evidence {
    same_firing: group(pots, found.same_firing),
    same_glaze: group(pots, found.same_glaze),
  }
}

fn group(pots: Shelf, compared: [RatedPot]) -> Group {
  proved require every it in compared { pots.db.pots.row(it.id) is not none }

  claim if pots.db.has_no_stray_pots() { succeeds }
  claim if succeeds { result.shows(pots.db, compared) }

  Group { pots: pots.cards_of(compared), score: diagnosis.group_score(compared) }
}
