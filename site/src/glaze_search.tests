// The server refuses the last two of these names today, so no scene can have them. Each glaze's id
// is its place in the list.
const older_book: List<Text> = ["Bright Copper", "Copper", "Rust", "RUST", "\u{200e}"]

// What the text means, and the id in each row. The row that adds nothing has none.
fn found(typed: Str, chosen_ids: [Text] = []) -> (Text, List<Text>) {
  book = List.filled_by(older_book.size, i => keyed("{i}", older_book[i]))
  Search { meaning, rows } = search(book, typed, chosen_ids)
  words = match meaning {
    :nothing => "nothing"
    :whole_name(glaze) => "names {glaze.value}"
    :repeat(glaze) => "repeats {glaze.value}"
    :something_else => "something else"
  }

  (words, rows.map(it => it.value))
}

test "a whole name comes first, unless it's a repeat" {
  expect found("copper") == ("names 1", ["1", "0"])
  expect found("copper", ["0"]) == ("names 1", ["1", "0"])
  expect found("copper", ["1"]) == ("repeats 1", ["", "1", "0"])
  expect found("cop") == ("something else", ["0", "1"])
}

test "a name that two glazes share names neither, and repeats either" {
  expect found("rust") == ("something else", ["2", "3"])
  expect found("rust", ["3"]) == ("repeats 3", ["", "2", "3"])
}

test "an empty field doesn't name a glaze whose name is blank" {
  expect found("") == ("nothing", ["", "0", "1", "2", "3", "4"])
  (meaning, rows) = found(each(" ", "\u{200e}"), ["4"])
  expect meaning == "nothing" and rows[0] == ""
}
