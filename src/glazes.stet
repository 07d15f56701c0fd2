// The club's book of glazes, which any member can add to.
import calls { Edit, Seen }
import fields
import unicode
import server/backend { Tx, User }
import ./access
import ./account
import ./rows { Glaze, Swatch }
import ./state { State }

pub type GlazeDetails = rows.GlazeDetails

pub data ListedGlaze { key id: Text, name: Text, swatch: Swatch, author: Text }

pub ListedGlaze is fields.Fields

export query list(user: User, db: State) -> List<ListedGlaze> {
  listed = access.glazes(db, access.member(user)).map((id, glaze) => ListedGlaze {
    id,
    name: glaze.details.name,
    swatch: glaze.details.swatch,
    author: account.name_of(db, glaze.author_id),
  })

  listed.sorted_by(glaze => unicode.name_key(glaze.name))
}

pub data GlazePage { details: GlazeDetails, author: Text, may_edit: Bool }

export query one(user: User, db: State, id: Text) -> GlazePage {
  member = access.member(user)
  glaze = access.glaze(db, member, id)
  GlazePage {
    details: glaze.details,
    author: account.name_of(db, glaze.author_id),
    may_edit: member.may_change(glaze.author_id),
  }
}

export mutation add(edit db: State, edit tx: Tx, details: GlazeDetails) -> Text {
  author = access.author(tx)
  id = tx.new_id()
  check_name_is_free(db, id, details.name)
  db.glazes.insert(id, Glaze { author_id: author.actor.id, details })
  id
}

export mutation correct(
  edit db: State,
  edit tx: Tx,
  id: Text,
  change: Edit<GlazeDetails>,
) -> GlazeDetails {
  var glaze = access.glaze_to_change(db, access.author(tx), id)
  glaze.details = change.over(glaze.details)
  check_name_is_free(db, id, glaze.details.name)
  db.glazes.put(id, glaze)
  glaze.details
}

export mutation remove(edit db: State, edit tx: Tx, id: Text, seen: Seen<GlazeDetails>) {
  seen.check_unchanged(access.glaze_to_change(db, access.author(tx), id).details)
  db.glazes.remove(id)
}

// A glaze that was entered twice would have its pots split between the two, and never compared.
fn check_name_is_free(db: State, id: Str, name: Str) {
  (holder_id, _) = db.glazes.find(it => it.name, unicode.name_key(name)) else return
  if holder_id != id {
    fail calls.invalid("The club already has a glaze of that name.", field: "name")
  }
}
