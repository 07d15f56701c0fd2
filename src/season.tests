// A winter's pots, with every verdict among them. Gale was a bad firing, and Rust is a bad glaze.
//
//             Frost   Gale   Thaw
//     Copper   4.5     2.0    4.0
//     White    4.0     2.5    4.5
//     Sea      5.0     3.0    2.0
//     Rust     1.5     1.0    2.5
//     Amber     -       -     2.0    (- is a pot that nobody has rated)
import server/scenarios { TestClient }
import ../share/scores { Stars }
import ./firings
import ./glazes
import ./helpers { entry, firing_on, invited, new_member }
import ./pots
import ./ratings
import ./rows { GlazeDetails, Name, PotDetails, Shape, Swatch }

const kiln_log: List<(Name, Text)> = [
  ("Frost", "2027-01-09"), ("Thaw", "2027-02-20"), ("Gale", "2027-02-06"),
]

const glaze_book: List<(Name, Swatch)> = [
  ("Copper", :copper), ("White", :white), ("Sea", :turquoise), ("Rust", :red), ("Amber", :amber),
]

// Each pot has its firing, its glaze, its shape, and the stars that Kim and then Bo give it.
const ware: List<(Text, Text, Shape, List<Stars>)> = [
  ("Frost", "Copper", :bottle, [4, 5]),
  ("Frost", "White", :bowl, [4, 4]),
  ("Frost", "Sea", :vase, [5]),
  ("Frost", "Rust", :cup, [2, 1]),
  ("Frost", "Amber", :dish, []),
  ("Thaw", "Copper", :jar, [4]),
  ("Thaw", "White", :vase, [5, 4]),
  ("Thaw", "Sea", :bowl, [2, 2]),
  ("Thaw", "Rust", :bottle, [2, 3]),
  ("Thaw", "Amber", :cup, [2]),
  ("Gale", "Copper", :vase, [2, 2]),
  ("Gale", "White", :jar, [2, 3]),
  ("Gale", "Sea", :dish, [3, 3]),
  ("Gale", "Rust", :bowl, [1, 1]),
  ("Gale", "Amber", :bottle, []),
]

// Kim leads the kiln, and Ann made every pot. `ids` is by name, such as "Gale" or "Rust cup".
pub data Season { kim: TestClient, ann: TestClient, bo: TestClient, ids: Map<Text, Text> = Map() }

pub fn Season.id(self, name: Str) -> Text { @ids.get(name) else panic("nothing has that name") }

pub fn Season.new() -> Season {
  var club = Season.with_no_pots()
  for (firing, glaze, shape, stars) in ware { club.add_pot(firing, [glaze], shape, stars) }
  club
}

// The same people, firings and glazes, for a test that adds its own pots.
pub fn Season.with_no_pots() -> Season {
  var club = Season { kim: invited("Kim", :leader).0, ann: new_member("Ann"), bo: new_member("Bo") }
  for (name, date) in kiln_log {
    club.ids[name] = club.kim.send(Server.firings.record(firing_on(date, name)))
  }

  for (name, swatch) in glaze_book {
    club.ids[name] = club.ann.send(Server.glazes.add(GlazeDetails { name, swatch }))
  }

  club
}

// Ann adds a pot, whose name is like "Rust White jar".
pub fn Season.add_pot(edit self, firing: Str, glazes: [Text], shape: Shape, stars: [Stars]) {
  name: Name = "{glazes.join(" ")} {shape.name}"
  details = PotDetails { name, shape, firing_id: @id(firing), glaze_ids: glazes.map(it => @id(it)) }
  @ids[name] = @ann.send(Server.pots.add(entry(details)))
  raters = [copy @kim, copy @bo]
  for i, given in stars { raters[i].send(Server.ratings.rate(@id(name), given)) }
}
