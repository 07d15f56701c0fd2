// A small club for scenes to start from.
import server/scenarios { TestClient }
import ./firings { firing_on }
import ./glazes { copper_recipe }
import ./people { invited, new_member }
import ./pots
import ./rows { GlazeDetails, Name, PotDetails }

// Kim leads the kiln, and Ann and Bo are members. Ann's bowl wears her glaze Copper, and came out
// of the firing First load.
pub data Club { kim: TestClient, ann: TestClient, bo: TestClient, bowl_id: Text, bowl: PotDetails }

pub fn Club.new() -> Club {
  (kim, ann, bo) = (invited("Kim", :leader).0, new_member("Ann"), new_member("Bo"))
  bowl = PotDetails {
    name: "Bowl",
    firing_id: kim.send(Server.firings.record(firing_on("2027-02-20"))),
    glaze_ids: [
      ann.send(Server.glazes.add(GlazeDetails { name: "Copper", recipe: copper_recipe })),
    ],
  }

  bowl_id = ann.send(Server.pots.add(bowl))
  Club { kim, ann, bo, bowl_id, bowl }
}
