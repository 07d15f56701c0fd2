// Proves what the replies keep back. Nothing calls this code.
import calls { CallError, Edit, Seen }
import error
import server/backend { Now, Tx, User }
import server/backend_uploads { SavedFile }
import ../share/scores { Stars }
import ./account
import ./firings
import ./gallery
import ./glazes
import ./overview
import ./photos
import ./pots
import ./ratings
import ./rows { FiringDetails, GlazeDetails, PotDetails }
import ./shelf { PotCard }
import ./state { State }

// Every read of the club's records, with its arguments. Add a case for each new one.
pub type Read =
  | firing_list
  | firing(id: Text)
  | glaze_list
  | glaze(id: Text)
  | all_pots
  | pot(id: Text)
  | photo(id: Text)
  | grid(page: u16)
  | opinions(id: Text)
  | to_do
  | sheet(id: Text)

type Reply =
  | firing_list(List<firings.ListedFiring>)
  | firing(firings.FiringPage)
  | glaze_list(List<glazes.ListedGlaze>)
  | glaze(glazes.GlazePage)
  | all_pots(List<PotCard>)
  | pot(gallery.PotPage)
  | photo(SavedFile)
  | grid(overview.Grid)
  | opinions(ratings.Opinions)
  | to_do(List<ratings.FiringToRate>)
  | sheet(ratings.Sheet)

fn reply_to(user: User, db: State, now: Now, asked: Read) -> Reply {
  match asked {
    :firing_list => :firing_list(firings.list(user, db))
    :firing(id) => :firing(firings.one(user, db, id))
    :glaze_list => :glaze_list(glazes.list(user, db))
    :glaze(id) => :glaze(glazes.one(user, db, id))
    :all_pots => :all_pots(gallery.all_pots(user, db))
    :pot(id) => :pot(gallery.one_pot(user, db, id))
    :photo(id) => :photo(photos.of_pot(user, db, id))
    :grid(page) => :grid(overview.grid(user, db, page))
    :opinions(id) => :opinions(ratings.of_pot(user, db, id))
    :to_do => :to_do(ratings.to_do(user, db, now))
    :sheet(id) => :sheet(ratings.sheet(user, db, id))
  }
}

// Every change to the club's records, apart from a photo's upload. Add a case for each new one.
pub type Write =
  | record_firing(FiringDetails)
  | correct_firing(Text, Edit<FiringDetails>)
  | remove_firing(Text, Seen<FiringDetails>)
  | add_glaze(GlazeDetails)
  | correct_glaze(Text, Edit<GlazeDetails>)
  | remove_glaze(Text, Seen<GlazeDetails>)
  | add_pot(PotDetails)
  | correct_pot(Text, Edit<PotDetails>)
  | remove_pot(Text, Seen<PotDetails>)
  | remove_photo(Text, Seen<Text>)
  | rate(Text, Stars)
  | take_back(Text)

type Receipt =
  | done
  | added(id: Text)
  | firing(FiringDetails)
  | glaze(GlazeDetails)
  | pot(PotDetails)

fn carry_out(edit db: State, edit tx: Tx, asked: Write) -> Receipt {
  match asked {
    :record_firing(details) => return :added(firings.record(edit db, edit tx, details))
    :correct_firing(id, change) => return :firing(firings.correct(edit db, edit tx, id, change))
    :remove_firing(id, seen) => firings.remove(edit db, edit tx, id, seen)
    :add_glaze(details) => return :added(glazes.add(edit db, edit tx, details))
    :correct_glaze(id, change) => return :glaze(glazes.correct(edit db, edit tx, id, change))
    :remove_glaze(id, seen) => glazes.remove(edit db, edit tx, id, seen)
    :add_pot(details) => return :added(pots.add(edit db, edit tx, details))
    :correct_pot(id, change) => return :pot(pots.correct(edit db, edit tx, id, change))
    :remove_pot(id, seen) => pots.remove(edit db, edit tx, id, seen)
    :remove_photo(id, seen) => photos.remove(edit db, edit tx, id, seen)
    :rate(id, stars) => ratings.rate(edit db, edit tx, id, stars)
    :take_back(id) => ratings.take_back(edit db, edit tx, id)
  }

  :done
}

// A refusal can give something away too, so it's compared like any reply.
type Outcome<T> = replied(T) | refused(CallError) | failed(error.Error)

fn outcome<T>(call: fn() -> T fails CallError | error.Error) -> Outcome<T> {
  reply = call() catch failure {
    return match failure {
      CallError(refusal) => :refused(refusal)
      error.Error(fault) => :failed(fault)
    }
  }

  :replied(reply)
}

// ## Newcomers

// Whatever a newcomer asks for, and whatever is saved, they get the one refusal.
pub fn a_newcomer_reads_nothing(user: User, db: State, now: Now, asked: Read) -> ProofOnly<Bool>
    fails nothing {
  claim result

  if user.role >= 1 { return proof_only(true) }
  got = outcome(() => reply_to(user, db, now, asked))
  refusal = calls.forbidden("A kiln leader hasn't let you in yet.")
  proof_only(got is :refused(given) and identical(given, refusal))
}

// Nor can they learn from a refused change that a name is taken, or that a pot exists.
pub fn a_newcomer_learns_nothing_by_writing(
  edit db: State,
  edit tx: Tx,
  asked: Write,
) -> ProofOnly<Bool> fails nothing {
  claim result

  if tx.role >= 1 { return proof_only(true) }
  got = outcome(() => carry_out(edit db, edit tx, asked))
  refusal = calls.forbidden("A kiln leader hasn't let you in yet.")
  proof_only(got is :refused(given) and identical(given, refusal))
}

// A newcomer may call `account.me`, which reads nothing that's saved but their own name.
pub fn me_tells_only_of_the_caller(user: User, db: State, other: State) -> ProofOnly<Bool>
    fails nothing {
  claim result

  if db.names.get(user.id) != other.names.get(user.id) { return proof_only(true) }
  (first, second) = (outcome(() => account.me(user, db)), outcome(() => account.me(user, other)))
  proof_only(identical(first, second))
}
