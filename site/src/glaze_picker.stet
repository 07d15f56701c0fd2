// The field where a potter picks a pot's glazes from the book.
import editing { Draft }
import widgets/combobox { Option }
import ../../share/groups { GlazeIds }
import ../../src/glazes { ListedGlaze }
import ../../src/shelf { WornGlaze }
import ./glaze_search { no_glaze }
import ./parts
import ./pot_parts { GlazeNames }

// They're in the book's order. Any that have been removed from it come last, under the name that
// they were picked by.
fn chips(book: [ListedGlaze], ids: [Text], last_picked: [Option]) -> List<Option> {
  listed = book.filter(it => ids.has(it.id)).map(it => Option { value: it.id, label: it.name })
  removed = ids.filter(id => not listed.any(it => it.value == id)).map(id => Option {
    value: id,
    label: last_picked.first_where(it => it.value == id)?.label else "A glaze",
  })

  listed + removed
}

pub view GlazePicker(book: List<ListedGlaze>, edit ids: Draft<GlazeIds>, saved: List<WornGlaze>) {
  var typed = ""
  var last_picked: List<Option> = []

  // A MultiSelect keeps its own text, and has no way to be told to clear it. So `take_whole_name`
  // changes this key, which puts a new and empty one in its place.
  var field_key = 0

  live keyed_book = book.map(it => glaze_search.keyed(it.id, it.name))
  live chosen_ids = @ids.map(id => Text(id.text()))
  live chosen = chips(book, @chosen_ids, @last_picked)
  live search = glaze_search.search(@keyed_book, @typed, @chosen_ids)

  // Stet asks whose glazes to keep with two buttons, but doesn't say what the other person's are.
  live question = parts.watch_for(".glaze-picker .field-error button")

  // They're sorted so that the same glazes, picked in another order, are no change.
  fn choose(picked: List<Option>) {
    @last_picked = picked
    @ids.clear()
    for option in picked.sorted_by(it => it.value[..]) { @ids.add().set(option.value) }
  }

  // A whole name counts without being clicked, as a firing's does. Returns whether there was one.
  fn take_whole_name() -> Bool {
    :whole_name(glaze) = copy @search.meaning else return false
    choose(@chosen + [glaze])
    @typed = ""
    @field_key += 1
    true
  }

  <div class="glaze-picker">
    <label for="glazes">"Glazes (up to three)"</label>
    <combobox.MultiSelect
      key={@field_key}
      id="glazes"
      chosen={@chosen}
      options={@search.rows}
      placeholder="Type to search"
      form-part={edit @ids}
      form-problem={@search.meaning.problem()}
      on.search={@typed = value}
      on.change={choose(value.filter(it => it != no_glaze))}
      on.blur={_ = take_whole_name()}
      on.keydown.enter={
        // An open list has already taken its row, and cleared the field.
        if take_whole_name() {
          event.prevent_default()
          Window.focus("glazes")
        }
      }
    >
      view row(glaze) {
        if glaze != no_glaze {
          {glaze.label}
        } else {
          <span class="muted">{@search.meaning.label_of_no_glaze()}</span>
        }
      }
      view chip(glaze) {
        {glaze.label}
        if not book.any(it => it.id == glaze.value) { " (removed)" }
      }
    </combobox.MultiSelect>
    if @question.is_there {
      <small class="danger" role="alert">
        "It's now saved with " <GlazeNames glazes={saved}/> "."
      </small>
    }
  </div>
}
