// Which pots a pot is compared with. The server explains by these groups, and the grid lights them.

pub type GlazeIds = List<Text>
  where 1 <= it.size <= 3 and it.all(id => it.count(other => other == id) == 1),
    "Choose one to three different glazes."

// The order of a pot's glazes means nothing.
pub inline fn are_same_glazes(a: [Text], b: [Text]) -> Bool {
  // The rules and the code both ask this, so it claims what it means.
  claim result == every id: Text { a.has(id) == b.has(id) }

  a.all(id => b.has(id)) and b.all(id => a.has(id))
}

// What a pot is compared by.
pub data Making { firing_id: Text, glaze_ids: GlazeIds }

// For a pot with one glaze, `together` and that glaze's `alone` are the same group.
pub type GroupKind = firing | together | alone(glaze_id: Text)

// Whether `other` belongs in this group of `pot`'s, once it's rated. Listing the pots asks this of
// every pair, and takes twice as long unless it's inline.
pub inline fn GroupKind.takes(self, pot: Making, other: Making) -> Bool {
  match self {
    :firing =>
      other.firing_id == pot.firing_id and not other.glaze_ids.any(id => pot.glaze_ids.has(id))
    :together =>
      are_same_glazes(other.glaze_ids, pot.glaze_ids) and other.firing_id != pot.firing_id
    :alone(id) => other.glaze_ids is [only] and only == id and other.firing_id != pot.firing_id
  }
}
