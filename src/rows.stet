// The rows that the server saves. A row's `details` are the part that a form may set, and a form
// shows the message that follows each `where`.
import time
import server/backend_uploads { SavedFile }
import server/store
import ../share/groups { GlazeIds, Making }
import ../share/names
import ../share/scores { Stars }

pub type UserName = Text
  where not it.is_blank() and it.char_count() <= 100, "Enter a name of up to 100 characters."

pub type Name = Text
  where not it.is_blank() and it.char_count() <= 60, "Enter a name of up to 60 characters."

pub type Phrase = Text where it.char_count() <= 80, "Keep this to 80 characters."
pub type Notes = Text where it.char_count() <= 2_000, "Keep the notes to 2,000 characters."

// ## Firings

pub type Celsius = Int where 500 <= it <= 1_400, "Enter a temperature from 500 to 1,400 °C."

pub data FiringDetails {
  name: Name,
  date: time.Date,
  peak: Celsius? = none,
  weather: Phrase = "",
  reduction: Phrase = "",
  notes: Notes = "",
}

pub fn FiringDetails.day_and_name(self) -> (time.Date, Text) { (@date, names.key(@name)) }

pub data Firing { leader_id: Text, details: FiringDetails }

pub data FiringIndexes { day_and_name: store.Index<(time.Date, Text)> }

pub FiringIndexes is store.Indexes<Text, Firing> {
  fn add_keys(edit self, _id: Text, firing: Firing) {
    @day_and_name.add(firing.details.day_and_name())
  }
}

// ## Glazes

// How a glaze is drawn, on a pot that has no photo.
pub type Swatch = white | turquoise | copper | rainbow | cobalt | green | amber | red | smoke

pub type Parts = Decimal(2) where 0 < it <= 10_000, "Enter an amount above 0, up to 10,000."

// `id` lets a form tell the lines apart while they're added and removed.
pub data Ingredient { key id: Int, material: Name, parts: Parts }

pub type Recipe = List<Ingredient>
  where it.size <= 30 and it.all(a => it.count(b => b.id == a.id) == 1),
    "A recipe can have up to 30 separate lines."

pub data GlazeDetails {
  name: Name,
  swatch: Swatch = :white,
  recipe: Recipe = [],
  notes: Notes = "",
}

pub data Glaze { author_id: Text, details: GlazeDetails }

pub data GlazeIndexes { name: store.Index<Text> }

pub GlazeIndexes is store.Indexes<Text, Glaze> {
  fn add_keys(edit self, _id: Text, glaze: Glaze) { @name.add(names.key(glaze.details.name)) }
}

// ## Pots

pub type Shape = bowl | cup | vase | bottle | jar | dish

pub data PotDetails {
  name: Name,
  shape: Shape = :bowl,
  firing_id: Text,
  glaze_ids: GlazeIds,
  clay: Phrase = "",
  notes: Notes = "",
}

pub PotDetails is store.Row {
  version = 2

  fn upgrade(take old: PotDetailsV1) -> PotDetails {
    PotDetails {
      name: old.name,
      shape: old.shape,
      firing_id: old.firing_id,
      glaze_ids: [old.glaze_id],
      clay: old.clay,
      notes: old.notes,
    }
  }
}

// A pot as it was saved while it could wear only one glaze.
data PotDetailsV1 {
  name: Name,
  shape: Shape = :bowl,
  firing_id: Text,
  glaze_id: Text,
  clay: Phrase = "",
  notes: Notes = "",
}

pub PotDetailsV1 is store.Row

// Its glaze's id, if it wears just one.
pub fn PotDetails.only_glaze(self) -> Text? {
  claim every id: Text { (result == id) == (@glaze_ids == [id]) }

  if @glaze_ids is [only] { some(only) } else { none }
}

pub fn PotDetails.making(self) -> Making { Making { firing_id: @firing_id, glaze_ids: @glaze_ids } }

pub data Pot { potter_id: Text, details: PotDetails, photo: SavedFile? = none }

// This changes whenever the photo does, so that a browser knows to fetch it again.
pub fn Pot.photo_version(self) -> Text? { @photo?.file.sha256 }

// What a pot's form holds, which isn't saved as it is. Only a kiln leader's has a `potter_id`.
pub data PotEntry { details: PotDetails, potter_id: Text? = none }

pub data PotIndexes { firing: store.Index<Text>, glaze: store.Index<Text> }

pub PotIndexes is store.Indexes<Text, Pot> {
  fn add_keys(edit self, _id: Text, pot: Pot) {
    claim every id: Text {
      @firing.has(id) == ((old @firing).has(id) or id == pot.details.firing_id)
    }

    claim every id: Text {
      @glaze.has(id) == ((old @glaze).has(id) or pot.details.glaze_ids.has(id))
    }

    @firing.add(pot.details.firing_id)
    for id in pot.details.glaze_ids { @glaze.add(id) }
  }
}

// ## Ratings

pub data Rating { stars: Stars }
