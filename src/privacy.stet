// Proves that the replies keep two secrets: a newcomer learns nothing of the club's, and nobody,
// not even an admin, learns who gave which stars. Nothing calls this code.
//
// The second is proved by asking twice, with the raters changed in between. That's easiest when a
// query's loops and sorts are in helpers that aren't given the State (stet doc HIDDEN-DATA).
import calls { CallError, Edit, Seen }
import error
import server/backend { Now, Tx, User }
import ../share/scores { Stars }
import ./account
import ./firings
import ./gallery
import ./glazes
import ./overview
import ./photos
import ./plain
import ./pots
import ./ratings
import ./rows { FiringDetails, GlazeDetails, PotDetails, PotEntry }
import ./state { State }

// A refusal can give something away too, so it's compared like any reply.
type Outcome<T> = replied(T) | refused(CallError) | failed(error.Error)

fn outcome<T>(call: fn() -> T fails CallError | error.Error) -> Outcome<T> {
  reply = call() catch failure {
    return match failure {
      CallError(refusal) => :refused(refusal)
      error.Error(fault) => :failed(fault)
    }
  }

  :replied(reply)
}

// ## Newcomers

// It's the same words whatever is saved, so they can't tell that a name is taken or a pot exists.
spec fn is_turned_away<T>(got: Outcome<T>) -> Bool {
  got is :refused(refusal)
    and identical(refusal, calls.forbidden("A kiln leader hasn't let you in yet."))
}

// A newcomer may call `account.me`, which reads nothing that's saved but their own name.
pub fn me_tells_only_of_the_caller(user: User, db: State, other: State) -> ProofOnly<Bool>
    fails nothing {
  claim result

  if db.names.get(user.id) != other.names.get(user.id) { return proof_only(true) }
  (first, second) = (outcome(() => account.me(user, db)), outcome(() => account.me(user, other)))
  proof_only(identical(first, second))
}

// ## Raters

// The two clubs differ only in who gave each pot its stars, apart from the viewer's own.
spec fn differ_only_in_raters(db: State, other: State, viewer_id: Text) -> Bool {
  identical(other, State { ..db, ratings: other.ratings })
    and every pot_id: Text {
      is_permutation(plain.stars(db, pot_id), plain.stars(other, pot_id))
    }
    and every key: (Text, Text) {
      key.1 != viewer_id or identical(db.ratings.row(key), other.ratings.row(key))
    }
}

proof fn same_scores(db: State, other: State, viewer_id: Text) {
  require differ_only_in_raters(db, other, viewer_id)

  claim every id: Text { plain.score(db, id) == plain.score(other, id) }
  claim every id: Text { db.is_rated(id) == other.is_rated(id) }
  claim identical(plain.rated_pots(db), plain.rated_pots(other))

  prove every id: Text { plain.score(db, id) == plain.score(other, id) } by {
    unfold plain.score(db, id)
    unfold plain.score(other, id)
  }

  // In each club, a pot is rated just when it has a score.
  prove every id: Text { db.is_rated(id) == other.is_rated(id) } by {
    plain.a_pot_has_a_score_just_when_it_has_a_rating(db, id)
    plain.a_pot_has_a_score_just_when_it_has_a_rating(other, id)
  }
}

// ## Reads

// Every read of the club's records, with its arguments. Add a case for each new one.
pub type Read =
  | firing_list
  | firing(id: Text)
  | glaze_list
  | glaze(id: Text)
  | all_pots
  | pot(id: Text)
  | photo(id: Text)
  | grid(page: u16)
  | opinions(id: Text)
  | to_do
  | sheet(id: Text)

pub fn every_read_keeps_secrets(
  user: User,
  db: State,
  other: State,
  now: Now,
  asked: Read,
) -> ProofOnly<Bool> fails nothing {
  claim result

  match asked {
    :firing_list => read_keeps_secrets(user, db, other, (who, it) => firings.list(who, it))
    :firing(id) => read_keeps_secrets(user, db, other, (who, it) => firings.one(who, it, id))
    :glaze_list => read_keeps_secrets(user, db, other, (who, it) => glazes.list(who, it))
    :glaze(id) => read_keeps_secrets(user, db, other, (who, it) => glazes.one(who, it, id))
    :all_pots => read_keeps_secrets(user, db, other, (who, it) => gallery.all_pots(who, it))
    :pot(id) => read_keeps_secrets(user, db, other, (who, it) => gallery.one_pot(who, it, id))
    :photo(id) => read_keeps_secrets(user, db, other, (who, it) => photos.of_pot(who, it, id))
    :grid(page) => read_keeps_secrets(user, db, other, (who, it) => overview.grid(who, it, page))
    :opinions(id) => read_keeps_secrets(user, db, other, (who, it) => ratings.of_pot(who, it, id))
    :to_do => read_keeps_secrets(user, db, other, (who, it) => ratings.to_do(who, it, now))
    :sheet(id) => read_keeps_secrets(user, db, other, (who, it) => ratings.sheet(who, it, id))
  }
}

fn read_keeps_secrets<T>(
  user: User,
  db: State,
  other: State,
  ask: fn(User, State) -> T fails CallError | error.Error,
) -> ProofOnly<Bool> {
  claim result

  spec are_alike = differ_only_in_raters(db, other, user.id)
  proof if are_alike { same_scores(db, other, user.id) }
  (first, second) = (outcome(() => ask(user, db)), outcome(() => ask(user, other)))
  proof_only(
    (user.role >= 1 or is_turned_away(first)) and (not are_alike or identical(first, second))
  )
}

// ## Changes

// Every change to the club's records, apart from a photo's upload. Add a case for each new one.
pub type Write =
  | record_firing(FiringDetails)
  | correct_firing(Text, Edit<FiringDetails>)
  | remove_firing(Text, Seen<FiringDetails>)
  | add_glaze(GlazeDetails)
  | correct_glaze(Text, Edit<GlazeDetails>)
  | remove_glaze(Text, Seen<GlazeDetails>)
  | add_pot(PotEntry)
  | correct_pot(Text, Edit<PotEntry>)
  | remove_pot(Text, Seen<PotDetails>)
  | remove_photo(Text, Seen<Text>)
  | rate(Text, Stars)
  | take_back(Text)

// Two clubs, each with a transaction to make the same change in.
pub data Twins { db: State, tx: Tx, other: State, other_tx: Tx }

pub fn every_write_keeps_secrets(edit twins: Twins, asked: Write) -> ProofOnly<Bool> fails nothing {
  claim result

  match asked {
    :record_firing(details) =>
      twins.keep_secrets((db, tx) => firings.record(edit db, edit tx, details))
    :correct_firing(id, change) =>
      twins.keep_secrets((db, tx) => firings.correct(edit db, edit tx, id, change))
    :remove_firing(id, seen) =>
      twins.keep_secrets((db, tx) => firings.remove(edit db, edit tx, id, seen))
    :add_glaze(details) => twins.keep_secrets((db, tx) => glazes.add(edit db, edit tx, details))
    :correct_glaze(id, change) =>
      twins.keep_secrets((db, tx) => glazes.correct(edit db, edit tx, id, change))
    :remove_glaze(id, seen) =>
      twins.keep_secrets((db, tx) => glazes.remove(edit db, edit tx, id, seen))
    :add_pot(entry) => twins.keep_secrets((db, tx) => pots.add(edit db, edit tx, entry))
    :correct_pot(id, change) =>
      twins.keep_secrets((db, tx) => pots.correct(edit db, edit tx, id, change))
    :remove_pot(id, seen) => twins.keep_secrets((db, tx) => pots.remove(edit db, edit tx, id, seen))
    :remove_photo(id, seen) =>
      twins.keep_secrets((db, tx) => photos.remove(edit db, edit tx, id, seen))
    :rate(id, stars) => twins.keep_secrets((db, tx) => ratings.rate(edit db, edit tx, id, stars))
    :take_back(id) => twins.keep_secrets((db, tx) => ratings.take_back(edit db, edit tx, id))
  }
}

fn Twins.keep_secrets<T>(
  edit self,
  send: fn(edit State, edit Tx) -> T fails CallError | error.Error,
) -> ProofOnly<Bool> {
  claim result

  spec is_member = @tx.role >= 1
  spec are_alike = identical(@tx, @other_tx) and differ_only_in_raters(@db, @other, @tx.user_id)
  proof if are_alike { same_scores(@db, @other, @tx.user_id) }
  first = outcome(() => send(edit @db, edit @tx))
  second = outcome(() => send(edit @other, edit @other_tx))
  proof_only((is_member or is_turned_away(first)) and (not are_alike or identical(first, second)))
}
