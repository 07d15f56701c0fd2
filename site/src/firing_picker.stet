// The field where a potter picks a pot's firing from the log.
import editing { Draft }
import locale
import text_search
import widgets/combobox { Option }
import ../../src/firings { ListedFiring }
import ./parts

pub view FiringPicker(log: List<ListedFiring>, edit id: Draft<Text>, is_saved: Bool) {
  var search = ""
  live options = log.map(it => Option { value: it.id, label: "{it.name} ({locale.date(it.date)})" })
  live message = parts.watch_for(".firing-picker .field-error")

  <div class="firing-picker">
    <label>
      "Firing"
      <combobox.SelectField
        id="firing"
        value={edit @id}
        options={@options.filter(it => text_search.contains(it.label, @search))}
        saved={@options.first_where(it => @id.value() == it.value)}
        placeholder="Type to search"
        required
        aria-invalid={if @message.is_there { "true" }}
        on.search={@search = value}
      />
    </label>

    // Stet quotes someone else's change from a part's last control. A combobox would give the id,
    // where a select gives the label. This one stays blank, and hands the focus back.
    if is_saved {
      <select
        class="sr-only"
        aria-hidden="true"
        aria-label="What's saved"
        tabindex="-1"
        form-part={edit @id}
        on.focus={Window.focus("firing")}
      >
        <option value=""></option>
        for option in @options key option.value {
          <option value={option.value}>{option.label}</option>
        }
      </select>
    }
  </div>
}
