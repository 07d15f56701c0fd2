// These tests break each rule on purpose. The mutations never do, so nothing else would notice if a
// rule were weakened or removed.
import system
import server/attachments { fake_file }
import ../share/groups
import ../share/scores
import ./helpers { firing_on }

const ann = Actor { id: "ann", rank: Role.member.rank() }
const bo = Actor { id: "bo", rank: Role.member.rank() }
const newcomer = Actor { id: "nia", rank: Role.newcomer.rank() }
const leader = Actor { id: "kim", rank: Role.leader.rank() }

// Ann's bowl wears her copper glaze, was in the spring firing, and has been rated by Bo. Her cup is
// the same, but unrated. The other glaze and the other firing have no pots.
fn sample_state() -> State {
  var db = State {}
  db.firings.insert("spring", firing("1969-04-05"))
  db.firings.insert("empty", firing("1969-10-04"))
  db.glazes.insert("copper", glaze("ann", "Copper"))
  db.glazes.insert("unused", glaze("ann", "Unused"))
  db.pots.insert("bowl", pot("ann"))
  db.pots.insert("cup", pot("ann"))
  rate(edit db, "bowl", "bo", 2)
  db
}

fn rate(edit db: State, pot_id: Str, rater_id: Str, stars: scores.Stars) {
  db.ratings.put((pot_id, rater_id), Private(rater_id, Rating { stars }))
}

fn firing(date: Str) -> Firing { Firing { leader_id: "kim", details: firing_on(date) } }

fn glaze(author_id: Str, name: rows.Name, material: rows.Name = "Frit") -> Glaze {
  recipe: rows.Recipe = [rows.Ingredient { id: 1, material, parts: 100 }]
  Glaze { author_id, details: rows.GlazeDetails { name, recipe } }
}

fn pot(potter_id: Str, firing_id: Str = "spring", glaze_ids: groups.GlazeIds = ["copper"]) -> Pot {
  Pot { potter_id, details: rows.PotDetails { name: "Pot", firing_id, glaze_ids } }
}

fn photo(contents: Str) -> SavedFile {
  SavedFile { file: fake_file(contents), name: "pot.png", media_type: "image/png" }
}

// Returns whether the rules let `actor` make this edit to the sample, on January 1, 1970.
fn is_allowed(actor: Actor, make_edit: fn(edit State)) -> Bool {
  is_allowed_in(sample_state(), actor, make_edit)
}

fn is_allowed_in(before: State, actor: Actor, make_edit: fn(edit State)) -> Bool {
  var after = copy before, tx = saved_state.fake_tx(actor.id, Moment.epoch(), actor.rank)
  make_edit(edit after)
  saved_state.run_rules(before, after, edit tx)
  tx.broken_rule is none
}

test "only a kiln leader can set someone else's name" {
  expect is_allowed(each(ann, leader), db => db.names.put("ann", "Ann"))
  expect not is_allowed(bo, db => db.names.put("ann", "Ann"))
}

type Named = person | firing | glaze | pot

fn give_name(edit db: State, what: Named, id: Str, name: rows.Name) {
  match what {
    :person => db.names.put(id, name)
    :firing =>
      db.firings.put(id, Firing { leader_id: "kim", details: firing_on("1969-01-02", name) })
    :glaze => db.glazes.put(id, glaze("kim", name))
    :pot => db.pots.put(id, Pot {
      potter_id: "kim",
      details: rows.PotDetails { ..pot("kim").details, name },
    })
  }
}

test "no person, firing, glaze or pot is given a name with nothing to read" {
  (what, id) = (each(Named.all), each("saved", "new"))
  var before = sample_state()
  give_name(edit before, what, "saved", "\u{ad}")
  expect not is_allowed_in(before, leader, db => give_name(edit db, what, id, "\u{200e}"))
  expect is_allowed_in(before, leader, db => give_name(edit db, what, id, "\u{200e}Ash"))
}

test "only a kiln leader records, corrects or removes a firing" {
  (actor, id) = (each(ann, leader), each("spring", "new"))
  expect is_allowed(actor, db => db.firings.put(id, firing("1969-12-31"))) == (actor == leader)
  expect is_allowed(actor, db => db.firings.remove("empty")) == (actor == leader)
}

test "a firing isn't recorded before its day has come" {
  expect not is_allowed(leader, db => db.firings.put(each("spring", "new"), firing("1970-01-02")))
}

test "a firing isn't recorded or corrected with a day before 1950" {
  (id, day) = (each("spring", "new"), each("0027-01-02", "1949-12-31", "1950-01-01"))
  expect is_allowed(leader, db => db.firings.put(id, firing(day))) == (day == "1950-01-01")
}

test "a glaze isn't given the name of another, nor a firing the day and the name of another" {
  expect not is_allowed(ann, db => db.glazes.put(each("unused", "new"), glaze("ann", "copper")))
  expect not is_allowed(leader, db => db.firings.put(each("empty", "new"), firing("1969-04-05")))
}

test "a glaze stays in its author's name, and only they or a kiln leader can change it" {
  expect is_allowed(bo, db => db.glazes.put("new", glaze("bo", "New")))
  expect not is_allowed(each(bo, leader), db => db.glazes.put("new", glaze("ann", "New")))
  expect not is_allowed(newcomer, db => db.glazes.put("new", glaze("nia", "New")))

  expect is_allowed(each(ann, leader), db => db.glazes.put("unused", glaze("ann", "Penny")))
  expect not is_allowed(bo, db => db.glazes.put("unused", glaze("ann", "Penny")))
  expect not is_allowed(bo, db => db.glazes.remove("unused"))
  expect not is_allowed(leader, db => db.glazes.put("copper", glaze("kim", "Copper")))
}

test "while a pot wears a glaze, only a kiln leader can correct its recipe" {
  expect is_allowed(ann, db => db.glazes.put("unused", glaze("ann", "Unused", "Borax")))
  expect not is_allowed(ann, db => db.glazes.put("copper", glaze("ann", "Copper", "Borax")))
  expect is_allowed(leader, db => db.glazes.put("copper", glaze("ann", "Copper", "Borax")))
}

test "while a rated pot wears a glaze, only a kiln leader can rename it" {
  actor = each(ann, leader)
  expect is_allowed(actor, db => db.glazes.put("copper", glaze("ann", "Penny")))
    == (actor == leader)
  expect is_allowed(actor, db => db.glazes.put("copper", glaze("ann", "COPPER")))
}

test "only a kiln leader changes someone else's pot, or puts one in their name" {
  expect is_allowed(bo, db => db.pots.put("new", pot("bo")))
  expect not is_allowed(bo, db => db.pots.put("new", pot("ann")))
  expect not is_allowed(newcomer, db => db.pots.put("new", pot("nia")))

  expect is_allowed(each(ann, leader), db => db.pots.put("cup", pot("ann", "empty")))
  expect not is_allowed(bo, db => db.pots.put("cup", pot("ann", "empty")))
  expect not is_allowed(bo, db => db.pots.put("cup", pot("bo")))
  expect is_allowed(leader, db => db.pots.put("cup", pot("kim")))
}

// Only an open store will hash one.
fn some_password() -> members.PasswordHash {
  with Fs, Disk, FileInfo, FileControl = system.FakeDisk.new() {
    with saved_state.Store = database.open_in("data") {
      members.hash_password("a-password", database)
    }
  }
}

type Standing = active | invited | disabled

// Returns whether the rules let `actor` put the pot in the name of such an account.
fn may_give(actor: Actor, pot_id: Str, role: Role, standing: Standing = :active) -> Bool {
  before = sample_state()
  var after = copy before, tx = saved_state.fake_tx(actor.id, Moment.epoch(), actor.rank)
  password = if standing is :invited { members.no_password() } else { some_password() }

  id = members.add_account(edit tx, "cy@example.com", password, database).id
  members.set_role(edit tx, id, role.rank(), members.allowed_by_app(), database)
  if standing is :disabled {
    members.disable(edit tx, id, members.allowed_by_app(), database)
  }

  after.pots.put(pot_id, pot(id))
  saved_state.run_rules(before, after, edit tx)
  tx.broken_rule is none
}

test "a pot only becomes a member's, and by a kiln leader's hand" {
  (id, role, standing) = (each("cup", "new"), each(Role.all), each(Standing.all))
  expect may_give(leader, id, role, standing) == (role != :newcomer and standing is :active)
  expect not may_give(ann, id, role, standing)
  expect not is_allowed(leader, db => db.pots.put(id, pot("nobody")))
}

test "while a pot is rated, nobody changes its potter" {
  expect not may_give(leader, "bowl", :member)
  expect not is_allowed(leader, db => db.pots.put("bowl", pot("kim")))
}

// Here the bowl wears a second glaze, which no other pot does.
fn layered_state() -> State {
  var db = sample_state()
  db.glazes.insert("sea", glaze("ann", "Sea"))
  db.pots.put("bowl", pot("ann", glaze_ids: ["copper", "sea"]))
  db
}

test "a pot's second glaze is held like its first" {
  (before, actor) = (layered_state(), each(ann, leader))
  changed = each(glaze("ann", "Sea", "Borax"), glaze("ann", "Tide"))
  expect is_allowed_in(before, actor, db => db.glazes.put("sea", changed)) == (actor == leader)
  expect not is_allowed_in(before, actor, db => db.glazes.remove("sea"))
  expect not is_allowed(actor, db => db.pots.put("cup", pot("ann", glaze_ids: ["copper", "none"])))
}

test "only a kiln leader adds, drops or swaps a rated pot's glaze, and their order is no change" {
  (before, actor) = (layered_state(), each(ann, leader))
  ids: groups.GlazeIds =
    each(["copper", "sea", "unused"], ["copper"], ["sea"], ["copper", "unused"])
  expect is_allowed_in(before, actor, db => db.pots.put("bowl", pot("ann", glaze_ids: ids)))
    == (actor == leader)
  expect is_allowed(actor, db => db.pots.put("bowl", pot("ann", glaze_ids: ["unused"])))
    == (actor == leader)
  expect is_allowed_in(before, actor, db => db.pots.put("bowl", pot("ann", glaze_ids: [
    "sea", "copper",
  ])))
}

test "while a pot is rated, only a kiln leader can change its firing" {
  actor = each(ann, leader)
  expect is_allowed(actor, db => db.pots.put("bowl", pot("ann", "empty"))) == (actor == leader)
}

test "while a pot is rated, only a kiln leader can replace or remove its photo" {
  (actor, id, second) = (each(ann, leader), each("bowl", "cup"), each(some(photo("second")), none))
  var before = sample_state()
  before.pots.put(id, Pot { ..pot("ann"), photo: photo("first") })
  expect is_allowed_in(before, actor, db => db.pots.put(id, Pot { ..pot("ann"), photo: second }))
    == (actor == leader or id == "cup")
  expect is_allowed(actor, db => db.pots.put(id, Pot { ..pot("ann"), photo: second }))
}

test "every pot has a firing and a glaze" {
  expect not is_allowed(ann, db => db.pots.put(each("bowl", "new"), pot("ann", firing_id: "none")))
  expect not is_allowed(
    ann,
    db => db.pots.put(each("bowl", "new"), pot("ann", glaze_ids: ["none"])),
  )
  expect not is_allowed(leader, db => db.firings.remove("spring"))
  expect not is_allowed(leader, db => db.glazes.remove("copper"))
  expect is_allowed(leader, db => db.glazes.remove("unused"))
}

test "only its rater can change a rating, unless a kiln leader removes the pot" {
  actor = each(ann, bo, leader, newcomer)
  expect is_allowed(actor, db => rate(edit db, "bowl", "bo", 5)) == (actor == bo)
  expect is_allowed(actor, db => db.ratings.remove(("bowl", "bo"))) == (actor == bo)
  expect not is_allowed(newcomer, db => rate(edit db, "bowl", "nia", 5))
}

test "a rated pot can be removed by a kiln leader, and not by its potter" {
  actor = each(ann, leader)
  is_removed = is_allowed(actor, db => {
    db.pots.remove("bowl")
    db.ratings.remove(("bowl", "bo"))
  })

  expect is_removed == (actor == leader)
}

test "every rating is of someone else's pot" {
  expect is_allowed(leader, db => rate(edit db, "bowl", "kim", 5))
  expect not is_allowed(ann, db => rate(edit db, "bowl", "ann", 5))
  expect not is_allowed(bo, db => rate(edit db, "none", "bo", 5))
  expect not is_allowed(leader, db => db.pots.remove("bowl"))
  expect not is_allowed(each(ann, bo, leader), db => db.pots.put("bowl", pot("bo")))
}
