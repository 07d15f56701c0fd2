// What the text in the Glazes field means, and which rows the list has for it.
import text_search
import widgets/combobox { Option }
import ../../share/names

// A row that adds no glaze. A screen reader says "Added: nothing" when it's picked.
pub const no_glaze = Option { value: "", label: "nothing" }

// A name's key is slow to work out, so each glaze's is kept from one keystroke to the next.
pub data KeyedGlaze { option: Option, name_key: Text }

pub fn keyed(id: Str, name: Str) -> KeyedGlaze {
  KeyedGlaze { option: Option { value: id, label: name }, name_key: names.key(name) }
}

// `repeat` is the whole name of a glaze that's already chosen.
pub type Meaning = nothing | whole_name(Option) | repeat(Option) | something_else

pub data Search { meaning: Meaning, rows: List<Option> }

// An older club may have two glazes whose names read the same, or one that reads as an empty field.
pub fn search(book: [KeyedGlaze], typed: Str, chosen_ids: [Text]) -> Search {
  key = names.key(typed)
  named = book.filter(it => not key.is_empty() and it.name_key == key).map(it => copy it.option)
  meaning: Meaning = if key.is_empty() {
    :nothing
  } else if named.first_where(it => chosen_ids.has(it.value)) is some(glaze) {
    :repeat(glaze)
  } else if named is [glaze] {
    :whole_name(glaze)
  } else {
    :something_else
  }

  // The list always begins with its first row highlighted, so that has to be what Enter should
  // pick.
  first_rows = if meaning is :nothing | :repeat(_) { [no_glaze] + named } else { copy named }
  other_rows = book
    .filter(it => text_search.contains(it.option.label, typed) and not named.has(it.option))
    .map(it => copy it.option)
  Search { meaning, rows: first_rows + other_rows }
}

// Any text that's left in the field stops the form. Otherwise the pot would be saved without the
// glaze that they'd begun to type.
pub fn Meaning.problem(self) -> Text? {
  match self {
    :nothing => none
    :repeat(glaze) => "You've already chosen {glaze.label}."
    :whole_name(_) | :something_else => "Choose that glaze from the list, or clear what you typed."
  }
}

pub fn Meaning.label_of_no_glaze(self) -> Text {
  if self is :repeat(glaze) { "You've already chosen {glaze.label}" } else { "Choose a glaze" }
}
