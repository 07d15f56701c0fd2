// The rows that the server saves. A row's `details` are the part that a form may set, and a form
// shows the message that follows each `where`.
import time

pub type UserName = Text
  where not it.is_blank() and it.char_count() <= 100, "Enter a name of up to 100 characters."

pub type Name = Text
  where not it.is_blank() and it.char_count() <= 60, "Enter a name of up to 60 characters."

pub type Phrase = Text where it.char_count() <= 80, "Keep this to 80 characters."
pub type Notes = Text where it.char_count() <= 2_000, "Keep the notes to 2,000 characters."

// ## Firings

pub type Celsius = Int where 500 <= it <= 1_400, "Enter a temperature from 500 to 1,400 °C."

pub data FiringDetails {
  name: Name,
  date: time.Date,
  peak: Celsius? = none,
  weather: Phrase = "",
  reduction: Phrase = "",
  notes: Notes = "",
}

pub data Firing { leader_id: Text, details: FiringDetails }
