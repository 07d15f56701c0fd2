// The Glazes field. A pot wears the glazes that were picked or named in its form, and no others.
import calls { Seen }
import random
import test_tabs { BrowserTab, css }
import unicode
import server/scenarios
import ./gallery
import ./glazes { GlazeDetails }
import ./helpers { Club, glazes_field, pick_glazes }
import ./main { play }
import ./rows { Name }
import ./season { Season }

// The book has Copper, which Ann's bowl wears, and these.
fn club_with(names: [Name]) -> Club {
  club = Club()
  for name in names { _ = club.ann.send(Server.glazes.add(GlazeDetails { name })) }
  club
}

fn chosen(tab: BrowserTab) -> List<Text> { tab.texts(css(".chip")).map(it => it.replace(" ×", "")) }

fn listed(tab: BrowserTab) -> List<Text> { tab.texts(test_tabs.role(:option)) }

fn highlighted(tab: BrowserTab) -> List<Text> { tab.texts(css("[aria-selected=true]")) }

fn move_to(tab: BrowserTab, name: Text) {
  for _ in 0..10 {
    tab.press("down")
    if highlighted(tab) == [name] { return }
  }

  panic("the arrows never reached {name}")
}

// ## Picking, dropping and being refused

test "a potter picks an earlier firing, and a glaze from the whole list" with scenarios, test_tabs {
  play(() => {
    tab = Season().bo.open_tab("/pots/new")
    tab.type("Name", "Late entry")
    tab.click("Firing")
    tab.click("Frost (Jan 9, 2027)")
    tab.click(glazes_field)
    tab.click("Sea")
    tab.click("Add the pot")
    expect tab.texts(css(".facts dd")) == ["Sea", "Frost", "Jan 9, 2027"]
  })
}

test "a potter picks three glazes in any order, and later drops one" with scenarios, test_tabs {
  play(() => {
    tab = Season().bo.open_tab("/pots/new")
    tab.type("Name", "Moon jar")
    pick_glazes(tab, ["White", "Copper"])
    tab.type(glazes_field, "rust")
    tab.click("Add the pot")
    expect tab.texts(css(".facts dd"))[0] == "Copper + Rust + White"
    tab.click("Edit")
    tab.click("Remove: Copper")
    tab.click("Save")
    expect tab.texts(css(".facts dd"))[0] == "Rust + White"
    tab.click("White")
    expect tab.texts(css("h1")) == ["White"]
  })
}

// Each has the glazes that are picked, what's then left typed in their field, and the message.
const refused: List<(List<Text>, Text, Text)> = [
  ([], "", "Choose one to three different glazes."),
  (["Copper", "Sea", "White", "Rust"], "", "Choose one to three different glazes."),
  (["White"], "White", "You've already chosen White."),
  (["White"], "Ru", "Choose that glaze from the list, or clear what you typed."),
  (["White", "Tide"], "", "Choose each glaze from the book."),
]

test "a refusal is shown at the glazes, and what was typed stays" with scenarios, test_tabs {
  set_time_limit(2m)
  play(() => {
    (club, tide) = (Season(), GlazeDetails { name: "Tide" })
    tide_id = club.ann.send(Server.glazes.add(tide))
    (picked, typed, message) = each(refused)
    tab = club.bo.open_tab("/pots/new")
    tab.type("Name", "Moon jar")
    tab.type("Notes", "Dipped twice.")
    pick_glazes(tab, picked)
    if not typed.is_empty() { tab.type(glazes_field, typed) }
    club.ann.send(Server.glazes.remove(tide_id, Seen.of(tide)))
    scenarios.wait(5s)
    tab.click("Add the pot")
    expect tab.texts(css(".glaze-picker .field-error")) == [message]
    expect club.bo.send(Server.gallery.all_pots()).size == 15
    expect tab.value("Name") == "Moon jar" and tab.value("Notes") == "Dipped twice."
    expect tab.value(glazes_field) == typed and picked.all(name => tab.is_visible("Remove: {name}"))
    expect tab.has_text(css(".glaze-picker"), "Tide (removed)") == picked.has("Tide")

    for name in picked { tab.click("Remove: {name}") }
    pick_glazes(tab, ["Amber"])
    tab.click("Add the pot")
    expect tab.texts(css(".facts dd"))[0] == "Amber"
  })
}

// ## What Enter picks

test "Enter picks the glaze that was named, unless another row is clicked or moved to"
    with scenarios, test_tabs {
  play(() => {
    tab = club_with(["Bright Copper", "Copper Penny"]).bo.open_tab("/pots/new")
    wanted = each("Copper", "Bright Copper", "Copper Penny")
    tab.type("Name", "Jar")
    tab.type(glazes_field, if wanted == "Copper" { " copper" } else { "Copper" })
    if wanted == "Copper Penny" { move_to(tab, wanted) }
    if wanted == "Bright Copper" { tab.click(wanted) } else { tab.press("enter") }
    tab.click("Add the pot")
    expect tab.texts(css(".facts dd"))[0] == wanted
  })
}

test "Enter adds no other glaze if the one that's named is already chosen"
    with scenarios, test_tabs {
  play(() => {
    club = club_with(["Bright Copper", "Copper Penny"])
    tab = club.ann.open_tab("/pots/{club.bowl_id}/edit")
    tab.type(glazes_field, "Copper")
    tab.press("enter")
    expect chosen(tab) == ["Copper"]
  })
}

test "an empty field and a repeat each begin the list with a row that adds nothing"
    with scenarios, test_tabs {
  play(() => {
    tab = club_with(["Rust", "Sea", "White"]).bo.open_tab("/pots/new")
    tab.click(glazes_field)
    expect listed(tab) == ["Choose a glaze", "Copper", "Rust", "Sea", "White"]
    tab.press("enter")
    expect chosen(tab).is_empty() and tab.address() == "/pots/new"
    expect tab.count(css(".field-error")) == 0

    tab.type(glazes_field, "Rust")
    tab.press("enter")
    tab.type(glazes_field, "Rust")
    expect listed(tab) == ["You've already chosen Rust"]
    tab.press("enter")
    expect chosen(tab) == ["Rust"]
  })
}

test "Enter takes a whole name when the list is closed, and stays in the field"
    with scenarios, test_tabs {
  play(() => {
    tab = Club().bo.open_tab("/pots/new")
    tab.type("Name", "Jar")
    tab.type(glazes_field, "Copper")
    tab.press("escape")
    tab.press("enter")
    expect chosen(tab) == ["Copper"] and tab.is_focused(glazes_field)
  })
}

// ## Every way of using it

// Each of these is inside another, or is found by another's name. They're in the book's order.
const book: List<Name> = [
  "Bright Copper", "Copper", "Copper Penny", "Rick's old Rose", "Rick's Rose", "Rose", "Rosé",
]

type Entry = whole_name | respelled_name | part_of_a_name | nothing_to_read
type Ending = enter | closed_list_and_enter | tab | click | arrows_and_enter

fn one_of<T: Copy>(edit dice: random.Rng, choices: [T]) -> T {
  copy choices[dice.below(choices.size)]
}

// Types in the field and ends that in some way. Returns any glaze that this names or picks.
fn use_field(tab: BrowserTab, edit dice: random.Rng, entry: Entry, ending: Ending) -> Text? {
  name: Text = one_of(edit dice, book)
  spellings = [
    " {unicode.upper(name)}",
    "{name.replace(" ", "  ")} ",
    "{name.replace("'", "’")}\u{ad}",
  ]
  tab.type(glazes_field, "Co")
  tab.type(glazes_field, match entry {
    :whole_name => name
    :respelled_name => one_of(edit dice, spellings)
    :part_of_a_name => Text(name[..3])
    :nothing_to_read => one_of(edit dice, ["", " ", "\u{200e}"])
  })

  named = if entry is :whole_name | :respelled_name { some(name) } else { none }
  rows = listed(tab).filter(it => book.has(it))
  if ending is :click | :arrows_and_enter and not rows.is_empty() {
    row = one_of(edit dice, rows)
    if ending is :click {
      tab.click(css("[role=option]", text: row))
    } else {
      move_to(tab, row)
      tab.press("enter")
    }

    return row
  }

  if ending is :closed_list_and_enter { tab.press("escape") }
  lit = highlighted(tab)
  tab.press(if ending is :tab { "tab" } else { "enter" })
  if entry is :part_of_a_name and ending is not :tab { lit.first() } else { named }
}

test "however the field is used, it adds just the glaze that was named or picked"
    with scenarios, test_tabs {
  set_time_limit(3m)
  play(() => {
    tab = club_with(book.filter(it => it != "Copper")).bo.open_tab("/pots/new")
    entry = each(Entry.all)
    var dice = random.new(Int(entry)), wanted = Set<Text>()
    for round in 0..4 {
      for ending in Ending.all {
        if use_field(tab, edit dice, entry, ending) is some(name) { wanted.add(name) }
        expect chosen(tab) == book.filter(it => wanted.has(it))
      }

      // Every other round keeps its glazes, so that the next has repeats.
      if round % 2 == 1 {
        for name in chosen(tab) { tab.click("Remove: {name}") }
        wanted.clear()
      }
    }
  })
}
