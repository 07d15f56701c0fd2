// The club's pots as the screens show them, with their scores and verdicts. These are worked out
// from the ratings at each read, so they can't go stale.
import fields
import time
import unicode
import ../share/groups { GroupKind, Making }
import ../share/scores { Score, Stars }
import ./access { Member }
import ./account
import ./diagnosis { RatedPot, Verdict }
import ./plain
import ./rows { Pot, PotDetails, Shape, Swatch }
import ./state { State }

pub data WornGlaze { key id: Text, name: Text, swatch: Swatch }

// A pot has no score or verdict until it's rated.
pub data PotCard {
  key id: Text,
  name: Text,
  shape: Shape,
  photo_version: Text?,
  potter: Text,
  is_mine: Bool,
  firing_id: Text,
  firing: Text,
  date: time.Date,
  glazes: List<WornGlaze>,  // in the order of their names
  score: Score?,
  verdict: Verdict?,
}

pub PotCard is fields.Fields

// The card is of a saved pot, and has that pot's own firing, glazes, score and verdict.
pub spec fn PotCard.is_true_to(self, db: State) -> Bool {
  opaque

  db.pots.row(@id) is some(pot)
    and @name == pot.details.name
    and @firing_id == pot.details.firing_id
    and is_permutation(@glazes.map(it => it.id), pot.details.glaze_ids)
    and db.firings.row(@firing_id)?.details.name == @firing
    and every glaze in @glazes { db.glazes.row(glaze.id)?.details.name == glaze.name }
    and @score == plain.score(db, @id)
    and @verdict == plain.verdict(db, @id, pot.details)
}

// There's one true card for each saved pot that's wanted, and no other.
pub spec fn are_cards_of(cards: [PotCard], db: State, is_wanted: fn(Pot) -> Bool) -> Bool {
  opaque

  wanted = db.pots.entries().filter(((_, pot)) => is_wanted(pot))
  is_permutation(cards.map(card => card.id), wanted.map(((id, _)) => id))
    and every card in cards { card.is_true_to(db) }
}

// What one member sees of the pots, for the length of one query.
pub type Shelf {
  pub readonly db: read State,
  member: read Member,
  pots: List<(Text, Pot)>,
  pub readonly rated: List<RatedPot>,
  scores: Map<Text, Score>,  // by the pot's id
}
  // The comparison is given every rated pot that's saved, and nothing else.
  claim identical(@pots, @db.pots.entries())
  claim identical(@rated, plain.rated_pots(@db))
  claim every (id, _) in @pots { @scores.get(id) == plain.score(@db, id) }

pub fn Shelf.new(db: State, member: Member) -> Shelf {
  pots = access.pots(db, member)
  rated =
    pots.filter_map(((id, pot)) => some(rated_pot(id, pot.details, try score_of(db, member, id))))
  proof plain.each_rated_pot_is_listed_once(db)
  Shelf { db, member, pots, rated, scores: Map.of(rated, it => (it.id, it.score)) }
}

fn score_of(db: State, member: Member, id: Str) -> Score? {
  claim result == plain.score(db, id)

  scores.score_of(access.unsigned_stars(db, member, id))
}

fn rated_pot(id: Str, details: PotDetails, score: Score) -> RatedPot {
  RatedPot { id, making: details.making(), score }
}

pub fn Shelf.verdict(self, id: Str, pot: Pot) -> Verdict? {
  proved require @db.pots.row(id) is not none

  claim result == plain.verdict(@db, id, pot.details)

  score = try @scores.get(id)
  diagnosis.diagnose(pot.details.making(), score, @rated)
}

pub fn Shelf.card(self, id: Str, pot: Pot) -> PotCard {
  proved require identical(@db.pots.row(id), some(pot))

  claim if @db.has_no_stray_pots() { succeeds }
  claim if succeeds { result.id == id and result.is_true_to(@db) }

  PotDetails { name, shape, firing_id, glaze_ids, .. } = pot.details
  firing = access.firing(@db, @member, firing_id).details
  PotCard {
    id,
    name,
    shape,
    photo_version: pot.photo_version(),
    potter: account.name_of(@db, pot.potter_id),
    is_mine: @member.is_potter_of(pot),
    firing_id,
    firing: firing.name,
    date: firing.date,
    glazes: @worn_glazes(glaze_ids),
    score: @scores.get(id),
    verdict: @verdict(id, pot),
  }
}

fn Shelf.worn_glazes(self, ids: [Text]) -> List<WornGlaze> {
  claim succeeds == every id in ids { @db.glazes.row(id) is not none }
  claim if succeeds {
    is_permutation(result.map(it => it.id), ids)
      and every glaze in result { @db.glazes.row(glaze.id)?.details.name == glaze.name }
  }

  glazes = ids.map(id => {
    glaze = access.glaze(@db, @member, id).details
    WornGlaze { id, name: glaze.name, swatch: glaze.swatch }
  })

  prove glazes.map(it => it.id) == ids
  by_name(glazes)
}

// An older club may have two names that read the same, so the id settles a tie.
fn by_name(glazes: [WornGlaze]) -> List<WornGlaze> {
  claim is_permutation(result, glazes)
  claim is_permutation(result.map(it => it.id), glazes.map(it => it.id))

  glazes.sorted_by(glaze => (unicode.name_key(glaze.name), glaze.id[..]))
}

// Gives the most recently fired first.
pub fn Shelf.cards(self, is_wanted: fn(Pot) -> Bool) -> List<PotCard> {
  claim if @db.has_no_stray_pots() { succeeds }
  claim if succeeds { are_cards_of(result, @db, is_wanted) }

  @cards_for(@pots.filter(((_, pot)) => is_wanted(pot)))
}

pub fn Shelf.all_cards(self) -> List<PotCard> {
  claim if @db.has_no_stray_pots() { succeeds }
  claim if succeeds { are_cards_of(result, @db, _ => true) }

  @cards_for(@pots)
}

// There's one true card for each unrated pot that belongs in the group, and no other.
pub spec fn are_waiting_for(cards: [PotCard], db: State, kind: GroupKind, pot: Making) -> Bool {
  opaque

  wanted = db.pots.entries().filter(((id, other)) => {
    plain.score(db, id) is none and plain.belongs(kind, pot, plain.making(other.details))
  })

  is_permutation(cards.map(card => card.id), wanted.map(((id, _)) => id))
    and every card in cards { card.is_true_to(db) }
}

pub fn Shelf.waiting_for(self, kind: GroupKind, pot: Making) -> List<PotCard> {
  claim if @db.has_no_stray_pots() { succeeds }
  claim if succeeds { are_waiting_for(result, @db, kind, pot) }

  prove every (_, other) in @pots {
    kind.takes(pot, other.details.making()) == plain.belongs(kind, pot, plain.making(other.details))
  } by {
    diagnosis.a_group_takes_what_belongs(kind, pot, plain.making(other.details))
  }

  @cards_for(
    @pots.filter(
      ((id, other)) => @scores.get(id) is none and kind.takes(pot, other.details.making())
    )
  )
}

fn Shelf.cards_for(self, wanted: [(Text, Pot)]) -> List<PotCard> {
  proved require every (id, pot) in wanted { identical(@db.pots.row(id), some(pot)) }

  claim if @db.has_no_stray_pots() { succeeds }
  claim if succeeds {
    every card in result { card.is_true_to(@db) }
  }

  claim if succeeds {
    is_permutation(result.map(card => card.id), wanted.map(((id, _)) => id))
  }

  cards = wanted.map(((id, pot)) => @card(id, pot))
  prove cards.map(card => card.id) == wanted.map(((id, _)) => id)
  latest_first(cards)
}

pub fn Shelf.cards_of(self, group: [RatedPot]) -> List<PotCard> {
  proved require every it in group { @db.pots.row(it.id) is not none }

  claim if @db.has_no_stray_pots() { succeeds }
  claim if succeeds {
    every card in result { card.is_true_to(@db) }
  }

  claim if succeeds {
    is_permutation(result.map(it => it.id), group.map(it => it.id))
  }

  cards = group.map(it => @card(it.id, access.pot(@db, @member, it.id)))
  latest_first(cards)
}

fn latest_first(cards: [PotCard]) -> List<PotCard> {
  claim is_permutation(result, cards)
  claim is_permutation(result.map(card => card.id), cards.map(card => card.id))

  cards.sorted_by(card => (card.date, card.firing_id[..])).reversed()
}

// The pots of one firing, or those that wear one glaze alone. `scores` has those of the rated ones.
pub data Tally { pot_count: Int = 0, scores: List<Score> = [] }

pub fn Tally.score(self) -> Score? {
  claim result == plain.average(@scores)

  scores.average(@scores)
}

// A pot that has no key is left out.
pub fn Shelf.tallies(self, key_of: fn(PotDetails) -> Text?) -> Map<Text, Tally> {
  claim every key: Text {
    pots = @pots.filter(((_, pot)) => key_of(pot.details) == key)
    if result.get(key) is some(tally) {
      tally.pot_count == pots.size and tally.scores == plain.scores_of(@db, pots)
    } else {
      pots.is_empty()
    }
  }

  var tallies = Map<Text, Tally>()
  for (id, pot) in @pots {
    key = key_of(pot.details) else continue
    edit tally = tallies.get_or_insert(key, Tally {})
    tally.pot_count += 1
    if @scores.get(id) is some(score) { tally.scores.push(score) }
  }

  tallies
}

// How many pots wear each glaze, alone or with others.
pub fn Shelf.pot_counts_by_glaze(self) -> Map<Text, Int> {
  claim every id: Text {
    (result.get(id) else 0) == @pots.count(((_, pot)) => pot.details.glaze_ids.has(id))
  }

  var counts = Map<Text, Int>()
  for (_, pot) in @pots {
    for id in pot.details.glaze_ids { counts.get_or_insert(id, 0) += 1 }
  }

  counts
}
