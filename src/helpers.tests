// The helpers that several files of tests share. The only others are `Season`, a larger club in
// season.tests, and `play`, which is in main.tests since it has to see `main`.
//
// `Server.FILE.NAME(…)` makes the call that the page would. A client's `send` sends it and returns
// the result, or fails as it would on the page. `post_call` returns the whole reply.
import calls { Edit }
import codec
import test_tabs { BrowserTab, css }
import time
import server/scenarios {
  Checkpoint, Reply, TestClient, anonymous, as_user, becomes_true, checkpoint, last_as_reply,
}
import ./account
import ./firings
import ./gallery { PotPage }
import ./glazes
import ./people
import ./photos { Photo }
import ./pots
import ./reset
import ./roles { Role }
import ./rows { FiringDetails, GlazeDetails, Ingredient, Name, Parts, PotDetails, PotEntry, Recipe }

// ## A small club to start from

// Kim leads the kiln, and Ann and Bo are members. Ann's bowl wears her glaze Copper, and came out
// of the firing First load.
pub data Club { kim: TestClient, ann: TestClient, bo: TestClient, bowl_id: Text, bowl: PotDetails }

pub fn Club.new() -> Club {
  (kim, ann, bo) = (invited("Kim", :leader).0, new_member("Ann"), new_member("Bo"))
  bowl = PotDetails {
    name: "Bowl",
    firing_id: kim.send(Server.firings.record(firing_on("2027-02-20"))),
    glaze_ids: [
      ann.send(Server.glazes.add(GlazeDetails { name: "Copper", recipe: copper_recipe })),
    ],
  }

  bowl_id = ann.send(Server.pots.add(entry(bowl)))
  Club { kim, ann, bo, bowl_id, bowl }
}

// ## People

pub fn email_of(name: Str) -> Text { "{name.lower_ascii()}@example.com" }

// The settings in `play` add an admin, who is `signed_in("admin")`.
pub fn signed_in(name: Str) -> TestClient {
  signing_in = Server.account.sign_in(email_of(name), "a-password")
  as_user(name).with_login(anonymous().post_call(signing_in))
}

// Returns the code in the newest mail to them, which starts with that or with a link that ends in
// it.
pub fn mailed_code(name: Str, since: Checkpoint) -> Text {
  to_them: Text = "MAIL {email_of(name)}"
  expect becomes_true(20s, () => not since.outgoing_calls(to_them).is_empty())
  line = copy last_as_reply(since.outgoing_calls(to_them)).body.lines()[0]
  Text(line.cut('#').1 else line)
}

pub fn post_join(name: Str, code: Text?) -> Reply {
  anonymous().post_call(Server.account.join(name, email_of(name), "a-password", code))
}

// A newcomer, who has signed up but hasn't been let in.
pub fn joined(name: Str) -> TestClient {
  since = checkpoint()
  _ = post_join(name, none)
  as_user(name).with_login(post_join(name, mailed_code(name, since)))
}

// Returns someone whom the admin has invited, and their account's id.
pub fn invited(name: Str, role: Role = :member) -> (TestClient, Text) {
  (admin, since) = (signed_in("admin"), checkpoint())
  admin.send(Server.people.invite(name, email_of(name), role))
  anonymous().send(Server.reset.set_password(mailed_code(name, since), "a-password"))
  (signed_in(name), id_of(admin, name))
}

pub fn new_member(name: Str) -> TestClient { invited(name).0 }

pub fn id_of(staff: TestClient, name: Str) -> Text {
  everyone = staff.send(Server.people.list())
  copy (everyone.first_where(it => it.email == email_of(name)) else panic("not listed")).id
}

pub fn own_id(client: TestClient) -> Text { client.send(Server.account.me()).id }

// ## Firings and glazes

pub fn firing_on(date: Str, name: Name = "First load") -> FiringDetails {
  FiringDetails { name, date: time.Date.parse(date) else panic("that isn't a date") }
}

pub const copper_recipe: Recipe = [
  Ingredient { id: 1, material: "Gerstley borate", parts: 80 },
  Ingredient { id: 2, material: "Bone ash", parts: 20 },
  Ingredient { id: 3, material: "Copper carbonate", parts: 2.5 },
]

// Each line has its id, its material and its parts.
pub fn recipe_of(lines: [(Int, Name, Parts)]) -> Recipe {
  lines.map(((id, material, parts)) => Ingredient { id, material, parts })
}

// `who` sends the glaze's form back, with this change in it.
pub fn correct_glaze(who: TestClient, id: Str, change: fn(edit GlazeDetails)) {
  was = who.send(Server.glazes.one(id)).details
  var now = copy was
  change(edit now)
  _ = who.send(Server.glazes.correct(id, Edit.of(was, now)))
}

// ## Pots

pub fn page_of(who: TestClient, pot_id: Str) -> PotPage { who.send(Server.gallery.one_pot(pot_id)) }

// What a pot's form sends. A kiln leader's names the potter, and a member's doesn't.
pub fn entry(details: PotDetails, potter_id: Text? = none) -> PotEntry {
  PotEntry { details, potter_id }
}

// An edit of a pot's details, which leaves its potter as it is.
pub fn correction(was: PotDetails, now: PotDetails, potter_id: Text? = none) -> Edit<PotEntry> {
  Edit.of(entry(was, potter_id), entry(now, potter_id))
}

// `who` sends the pot's form back, with this change in it.
pub fn correct_pot(who: TestClient, id: Str, change: fn(edit PotEntry)) {
  page = page_of(who, id)
  was = entry(page.details, page.potter_id)
  var now = copy was
  change(edit now)
  _ = who.send(Server.pots.correct(id, Edit.of(was, now)))
}

// Adds a glaze called White, and returns the pot's details with that in place of its own.
pub fn in_new_glaze(potter: TestClient, pot: PotDetails) -> PotDetails {
  PotDetails { ..pot, glaze_ids: [potter.send(Server.glazes.add(GlazeDetails { name: "White" }))] }
}

// ## Photos

const one_pixel =
  "iVBORw0KGgoAAAANSUhEUgAAAAEAAAABCAIAAACQd1PeAAAADElEQVR4nGM4mKADAAMzAU6VcwhaAAAAAElFTkSuQmCC"

pub const blue_square = "iVBORw0KGgoAAAANSUhEUgAAAAgAAAAICAIAAABLbSncAAAAEElEQVR4nGNgYPiPAw0pCQCpcD/BFMrqcwAAAABJRU5ErkJggg=="

pub fn png(encoded: Str = one_pixel) -> List<u8> {
  codec.from_base64(encoded) else panic("that's base64")
}

pub fn upload(bytes: List<u8> = png()) -> Photo {
  Photo { client_file_name: "pot.png", client_content_type: "image/png", bytes }
}

// ## Forms

pub fn sign_in_by_form(tab: BrowserTab, name: Str, password: Str) {
  tab.type("Email", email_of(name))
  tab.type("Password", password)
  tab.click("Sign in")
}

pub const glazes_field = "Glazes (up to three)"

// Types the start of a label in the Firing or the Glazes field, and clicks its row.
pub fn pick(tab: BrowserTab, field: Str, label: Str) {
  tab.type(field, label[..3])
  tab.click(label)
}

pub fn pick_glazes(tab: BrowserTab, names: [Text]) {
  for name in names { pick(tab, glazes_field, name) }
}

// The material and the parts in each line of a glaze's form.
pub fn typed_lines(tab: BrowserTab) -> List<(Text, Text)> {
  List.filled_by(
    tab.count(css(".ingredient")),
    i => (tab.value("Material {i + 1}"), tab.value("Parts {i + 1}")),
  )
}

pub fn add_line(tab: BrowserTab, material: Str, parts: Str) {
  tab.click("Add a material")
  line = typed_lines(tab).size
  tab.type("Material {line}", material)
  tab.type("Parts {line}", parts)
}
