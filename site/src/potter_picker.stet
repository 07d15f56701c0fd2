// The field where a kiln leader says whose pot it is.
import editing { Draft }
import ../../share/names
import ../../src/people { Person }

// The pot can stay with its present potter, even if they're no longer a member. For a new pot,
// that's the kiln leader.
pub view PotterPicker(edit id: Draft<Text?>, present_id: Str, present_name: Str) {
  // A screen can't await this, since it's refused to all but kiln leaders.
  live everyone = Server.people.list()

  fn is_offered(person: Person) -> Bool { person.is_member or person.id == present_id }

  // Someone who's disabled after they were chosen stays in the field, for the server to refuse.
  live listed = (@everyone else [])
    .filter(it => is_offered(it) or @id.value() == it.id)
    .sorted_by(it => (names.key(it.name), it.email[..]))

  live name_keys = @listed.map(it => names.key(it.name))

  <div class="potter-picker">
    <label>
      "Potter"
      <select value={edit @id} required>
        <option value="">"Choose a member"</option>
        if @everyone is none { <option value={present_id}>{present_name}</option> }
        for i, person in @listed {
          is_shared = @name_keys.count(it => it == @name_keys[i]) > 1
          <option value={person.id} disabled={not is_offered(person)}>
            {if is_shared { "{person.name} ({person.email})" } else { person.name }}
          </option>
        }
      </select>
    </label>
  </div>
}
