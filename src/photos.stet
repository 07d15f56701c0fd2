// A pot's photo, which only members can see.
import calls
import server/backend { After, Request, Tx, User }
import server/backend_uploads { SavedFile }
import server/http
import ./access
import ./state { database, State }

// The page shrinks a photo to well under this before sending it.
pub type Photo = calls.Upload<3_000_000>

export mutation attach(user: User, pot_id: Text, photo: Photo) -> After<NewPhoto, ()> {
  run in background

  _ = access.member(user)  // A newcomer is refused before their file is written to the disk.
  After(NewPhoto { pot_id, photo })
}

data NewPhoto { pot_id: Text, photo: Photo }

NewPhoto is backend_uploads.Change {
  fn save(self, _user: User, edit db: State, edit tx: Tx, file: SavedFile) {
    var pot = access.pot_to_change_photo(db, access.caller(tx), @pot_id)
    if not file.is_picture() { fail calls.invalid("That file isn't a picture.") }
    pot.photo = copy file
    db.pots.put(@pot_id, pot)
  }
}

// `seen` is the version of the photo that they were looking at.
export mutation remove(edit db: State, edit tx: Tx, pot_id: Text, seen: calls.Seen<Text>) {
  var pot = access.pot_to_change_photo(db, access.caller(tx), pot_id)
  seen.check_unchanged(pot.photo_version() else return)
  pot.photo = none
  db.pots.put(pot_id, pot)
}

pub fn send(caller: http.SignedIn<Text>, edit out: http.Stream, request: Request, id: Str) {
  folder = database.upload_folder()
  backend_uploads.send(
    request,
    caller,
    database.state(),
    folder,
    edit out,
    (db, user) => of_pot(user, db, id),
  )
}

pub fn of_pot(user: User, db: State, id: Str) -> SavedFile {
  access.pot(db, access.member(user), id).photo else fail calls.not_found()
}
