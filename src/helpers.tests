// A small club for scenes to start from.
import calls { Edit }
import server/scenarios { TestClient }
import ./account
import ./firings { firing_on }
import ./glazes { copper_recipe }
import ./people { invited, new_member }
import ./pots
import ./rows { GlazeDetails, Name, PotDetails, PotEntry }

// Kim leads the kiln, and Ann and Bo are members. Ann's bowl wears her glaze Copper, and came out
// of the firing First load.
pub data Club { kim: TestClient, ann: TestClient, bo: TestClient, bowl_id: Text, bowl: PotDetails }

pub fn Club.new() -> Club {
  (kim, ann, bo) = (invited("Kim", :leader).0, new_member("Ann"), new_member("Bo"))
  bowl = PotDetails {
    name: "Bowl",
    firing_id: kim.send(Server.firings.record(firing_on("2027-02-20"))),
    glaze_ids: [
      ann.send(Server.glazes.add(GlazeDetails { name: "Copper", recipe: copper_recipe })),
    ],
  }

  bowl_id = ann.send(Server.pots.add(entry(bowl)))
  Club { kim, ann, bo, bowl_id, bowl }
}

// What a pot's form sends. A kiln leader's names the potter, and a member's doesn't.
pub fn entry(details: PotDetails, potter_id: Text? = none) -> PotEntry {
  PotEntry { details, potter_id }
}

// An edit of a pot's details, which leaves its potter as it is.
pub fn correction(was: PotDetails, now: PotDetails, potter_id: Text? = none) -> Edit<PotEntry> {
  Edit.of(entry(was, potter_id), entry(now, potter_id))
}

pub fn own_id(client: TestClient) -> Text { client.send(Server.account.me()).id }
