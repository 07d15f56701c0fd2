// Looking at the pots, and at why one of them disappointed.
import json { Json }
import server/backend { User }
import ../share/groups { GroupKind, Making }
import ../share/scores { Score, smallest_group }
import ./access
import ./diagnosis { Basis }
import ./plain
import ./rows { PotDetails }
import ./shelf { PotCard, Shelf }
import ./state { State }

export query all_pots(user: User, db: State) -> List<PotCard> {
  claim if user.role >= 1 and db.has_no_stray_pots() { succeeds }
  claim if succeeds { shelf.are_cards_of(result, db, _ => true) }

  member = access.member(user)
  Shelf(db, member).all_cards()
}

// One group of the pots that a poor one is compared with. If it's too short to count, `waiting` has
// the unrated pots that belong in it.
pub data Group { pots: List<PotCard>, score: Score?, waiting: List<PotCard> }

// It has one true card for each pot that belongs in it, and their average.
spec fn Group.shows(self, db: State, kind: GroupKind, pot: Making) -> Bool {
  compared = plain.group(kind, pot, plain.rated_pots(db))
  is_permutation(@pots.map(it => it.id), compared.map(it => it.id))
    and @score == plain.group_score(compared)
    and every card in @pots { card.is_true_to(db) }
    and (if compared.size < 2 {
      shelf.are_waiting_for(@waiting, db, kind, pot)
    } else {
      @waiting.is_empty()
    })
}

pub data AloneGroup { key glaze_id: Text, group: Group }

// The groups that a poor pot is compared with, and what they show about its glazes.
pub data Comparison {
  same_firing: Group,
  together: Group,
  alone: List<AloneGroup>,  // empty for a pot with one glaze, whose alone group is `together`
  basis: Basis?,            // none until there's enough to judge the glazing by
  culprit_ids: List<Text>,
}

spec fn Comparison.is_about(self, db: State, id: Str, details: PotDetails) -> Bool {
  (pot, rated) = (plain.making(details), plain.rated_pots(db))
  @same_firing.shows(db, :firing, pot)
    and @together.shows(db, :together, pot)
    and (if pot.glaze_ids.size == 1 {
      @alone.is_empty()
    } else {
      @alone.map(it => it.glaze_id) == pot.glaze_ids
    })
    and every it in @alone { it.group.shows(db, :alone(it.glaze_id), pot) }
    and @basis == plain.basis(pot, rated)
    and plain.verdict(db, id, details) is some(verdict)
    and every glaze_id: Text {
      @culprit_ids.has(glaze_id) == plain.is_culprit(glaze_id, pot, verdict, rated)
    }
}

// Only a poorly rated pot has a `comparison`.
pub data PotPage {
  card: PotCard,
  details: PotDetails,
  potter_id: Text?,  // for a kiln leader's form
  comparison: Comparison?,
  may_edit: Bool,
  may_remove: Bool,
  may_change_potter: Bool,
  is_evidence_fixed: Bool,  // its firing, its glazes and any photo that it has
}

// A tab that was opened under an earlier release still asks for the field by this name.
pub PotPage is Json { comparison as "evidence" }

export query one_pot(user: User, db: State, id: Text) -> PotPage {
  claim if user.role >= 1 and db.has_no_stray_pots() and db.pots.row(id) is not none { succeeds }
  claim if succeeds {
    result.card.id == id
      and result.card.is_true_to(db)
      and db.pots.row(id)?.details == result.details
  }

  claim if succeeds {
    (result.comparison is not none) == (result.card.score is some(score) and score < 30)
  }

  claim if succeeds and result.comparison is some(comparison) {
    comparison.is_about(db, id, result.details)
  }

  member = access.member(user)
  (pot, pots) = (access.pot(db, member, id), Shelf(db, member))
  PotPage {
    card: pots.card(id, pot),
    details: pot.details,
    potter_id: member.entry_for(pot).potter_id,
    comparison: comparison_for(pots, id, pot),
    may_edit: member.may_change(pot.potter_id),
    may_remove: access.may_remove_pot(db, member, id, pot),
    may_change_potter: access.may_change_potter(db, member, id),
    is_evidence_fixed: not access.may_change_evidence(db, member, id),
  }
}

fn comparison_for(pots: Shelf, id: Str, pot: rows.Pot) -> Comparison? {
  proved require pots.db.pots.row(id) is not none

  claim if pots.db.has_no_stray_pots() { succeeds }
  claim if succeeds {
    (result is not none) == (plain.score(pots.db, id) is some(score) and score < 30)
  }

  claim if succeeds and result is some(comparison) { comparison.is_about(pots.db, id, pot.details) }

  verdict = try pots.verdict(id, pot)
  if verdict is :fine { return none }
  making = pot.details.making()
  Comparison {
    same_firing: group(pots, :firing, making),
    together: group(pots, :together, making),
    alone: alone_groups(pots, making),
    basis: diagnosis.basis(making, pots.rated),
    culprit_ids: diagnosis.culprits(making, verdict, pots.rated),
  }
}

fn alone_groups(pots: Shelf, pot: Making) -> List<AloneGroup> {
  if pot.glaze_ids.size == 1 { return [] }
  pot.glaze_ids.map(glaze_id => AloneGroup { glaze_id, group: group(pots, :alone(glaze_id), pot) })
}

fn group(pots: Shelf, kind: GroupKind, pot: Making) -> Group {
  claim if pots.db.has_no_stray_pots() { succeeds }
  claim if succeeds { result.shows(pots.db, kind, pot) }

  proof plain.each_rated_pot_is_listed_once(pots.db)
  compared = diagnosis.members(kind, pot, pots.rated)
  Group {
    pots: pots.cards_of(compared),
    score: diagnosis.group_score(compared),
    waiting: if compared.size < smallest_group { pots.waiting_for(kind, pot) } else { [] },
  }
}
