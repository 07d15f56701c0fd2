// A glaze or a firing that was entered twice would have its pots split between the two. And nobody
// can pick or avoid one whose name has nothing to read.
import calls { Edit }
import test_tabs { css }
import unicode
import server/scenarios { anonymous }
import ./account
import ./firings
import ./glazes { GlazeDetails }
import ./helpers { Club, correction, entry, firing_on, signed_in }
import ./main { play }
import ./rows { PotDetails }
import ./pots
import ./people

// A reader can tell each of these from the others.
table Meant | text: Str {
  plain     | "Rick's \"old\" rose"
  accented  | "Rick's \"old\" rosé"
  joined    | "Rick's \"old\"rose"
  unquoted  | "Ricks old rose"
  backward  | "Rick's \u{202e}\"old\" rosé"
}

table Space  | text: Str {
  single     | " "
  double     | "  "
  no_break   | "\u{a0}"
  tab        | "\t"
  wide       | "\u{3000}"
  zero_width | " \u{200b} "
}

// What a keyboard or a paste can do to a name without changing how it reads.
data Typing {
  space: Space,
  is_padded: Bool,
  is_upper: Bool,
  curls_quotes: Bool,
  splits_accents: Bool,
  has_soft_hyphen: Bool,
}

fn typed(meant: Meant, how: Typing) -> rows.Name {
  var name = if how.is_padded { " {meant.text} " } else { Text(meant.text) }
  if how.curls_quotes { name = name.replace("'", "’").replace("\"old\"", "“old”") }
  if how.splits_accents { name = unicode.nfd(name) }
  if how.has_soft_hyphen { name = name.replace("ro", "ro\u{ad}") }
  if how.is_upper { name = unicode.upper(name) }
  name.replace(" ", how.space.text)
}

test "a name is refused just when it reads the same as another, wherever it's entered" (
  first: Typing,
  second: Typing,
) with scenarios {
  play(() => {
    admin = signed_in("admin")
    (day, taken) = ("2027-02-20", typed(:accented, first))
    _ = admin.send(Server.glazes.add(GlazeDetails { name: taken }))
    _ = admin.send(Server.firings.record(firing_on(day, taken)))
    var glaze = GlazeDetails { name: "Spare" }, firing = firing_on(day, "Spare")
    glaze_id = admin.send(Server.glazes.add(glaze))
    firing_id = admin.send(Server.firings.record(firing))
    for meant in Meant.all {
      name = typed(meant, second)
      (new_glaze, new_firing) = (GlazeDetails { name }, firing_on(day, name))
      statuses = [
        admin.post_call(Server.glazes.correct(glaze_id, Edit.of(glaze, new_glaze))).status(),
        admin.post_call(Server.firings.correct(firing_id, Edit.of(firing, new_firing))).status(),
      ]
      expect statuses == if meant is :accented { [400, 400] } else { [200, 200] }
      if meant is not :accented { (glaze, firing) = (new_glaze, new_firing) }

      // By now a glaze and a firing have this name, either way.
      again = typed(meant, first)
      expect admin.post_call(Server.glazes.add(GlazeDetails { name: again })).status() == 400
      expect admin.post_call(Server.firings.record(firing_on(day, again))).status() == 400
    }
  })
}

const unreadable = "Enter a name that can be read."

test "a name with nothing to read is refused, but one that only begins so isn't" with scenarios {
  play(() => {
    Club { kim, ann, bowl, .. } = Club()
    for text in ["\u{200e}", "\u{3164}", "\u{ad}", "\u{200e} \u{200e}"] {
      expect ann.send(Server.glazes.add(GlazeDetails { name: text })) fails e
        and e.message == unreadable
    }

    (name, rust) = ("\u{200e}", GlazeDetails { name: "Rust" })
    renaming =
      Server.glazes.correct(ann.send(Server.glazes.add(rust)), Edit.of(rust, GlazeDetails { name }))
    expect ann.send(renaming) fails e and e.message == unreadable
    expect kim.send(Server.firings.record(firing_on("2027-02-20", name))) fails e
      and e.message == unreadable
    expect ann.send(Server.pots.add(entry(PotDetails { ..bowl, name }))) fails e
      and e.message == unreadable
    expect kim.send(Server.people.invite(name, "cy@example.com", :member)) fails e
      and e.message == unreadable

    _ = ann.send(Server.glazes.add(GlazeDetails { name: "\u{200e}Ash" }))
    expect ann.send(Server.glazes.list()).size == 3
  })
}

test "a form says so at its name" with scenarios, test_tabs {
  play(() => {
    Club { kim, bowl_id, bowl, .. } = Club()
    tab = kim.open_tab(
      each("/pots/{bowl_id}/edit", "/glazes/new", "/firings/{bowl.firing_id}/edit")
    )
    tab.type("Name", "\u{200e}")
    tab.click(css("form .primary"))
    expect tab.texts(css(".field-error")) == [unreadable] and tab.is_focused("Name")
  })
}

table Piece   | text: Str   | can_be_read: Bool {
  space       | " "         | false
  wide_space  | "\u{3000}"  | false
  zero_width  | "\u{200b}"  | false
  mark        | "\u{200f}"  | false
  soft_hyphen | "\u{ad}"    | false
  filler      | "\u{ffa0}"  | false
  selector    | "\u{fe0f}"  | false
  tag         | "\u{e0041}" | false
  letter      | "x"         | true
  backward    | "\u{202e}"  | true
}

type Pieces = List<Piece> where it.size <= 3

test "wherever a name is given, it's refused just when none of it can be read" (pieces: Pieces)
    with scenarios {
  play(() => {
    Club { kim, ann, bowl_id, bowl, .. } = Club()
    name = "\u{200e}" + pieces.map(it => Text(it.text)).join("")
    (glaze, firing) =
      (ann.send(Server.glazes.one(bowl.glaze_ids[0])).details, firing_on("2027-02-20"))
    replies = [
      ann.post_call(Server.glazes.add(GlazeDetails { name })),
      ann.post_call(Server.glazes.correct(bowl.glaze_ids[0], Edit.of(glaze, GlazeDetails {
        ..glaze,
        name: name + name,
      }))),
      kim.post_call(Server.firings.record(firing_on("2027-01-09", name))),
      kim.post_call(
        Server.firings.correct(bowl.firing_id, Edit.of(firing, firing_on("2027-02-20", name)))
      ),
      ann.post_call(Server.pots.add(entry(PotDetails { ..bowl, name }))),
      ann.post_call(Server.pots.correct(bowl_id, correction(bowl, PotDetails { ..bowl, name }))),
      kim.post_call(Server.people.invite(name, "cy@example.com", :member)),
      anonymous().post_call(Server.account.join(name, "di@example.com", "a-password", none)),
      ann.post_call(Server.account.rename(Edit.of("Ann", name))),
    ]

    for reply in replies {
      if pieces.any(it => it.can_be_read) {
        expect reply.status() == 200
      } else {
        expect reply.status() == 400 and reply.body.contains(unreadable)
      }
    }
  })
}
