// A kiln leader enters a pot for its potter, or corrects one that's in the wrong name.
import calls { Edit, Seen }
import tasks
import server/scenarios
import server/scenarios { TestClient }
import ./account { joined, signed_in }
import ./gallery
import ./helpers { Club, correction, entry, own_id }
import ./main { play }
import ./people { id_of, invited }
import ./pots
import ./ratings

fn page_of(who: TestClient, id: Str) -> gallery.PotPage { who.send(Server.gallery.one_pot(id)) }

// `who` sends the pot's form back, with this potter in it.
fn give(who: TestClient, id: Str, potter_id: Text?) {
  page = page_of(who, id)
  change = Edit.of(entry(page.details, page.potter_id), entry(page.details, potter_id))
  _ = who.send(Server.pots.correct(id, change))
}

const not_a_member = "Choose one of the club's members."

// Adds a newcomer, a disabled account and an open invitation, and returns their ids.
fn add_outsiders(leader: TestClient) -> List<Text> {
  _ = joined("Nia")
  leader.send(Server.people.set_disabled(invited("Dee").1, true))
  leader.send(Server.people.invite("Ivy", "ivy@example.com", :member))
  ["Nia", "Dee", "Ivy"].map(name => id_of(leader, name))
}

// ## Straight to the server

test "a kiln leader puts a pot in the name of a member, a leader or an admin" with scenarios {
  play(() => {
    Club { kim, bo, bowl_id, bowl, .. } = Club()
    for potter in [bo, invited("Lee", :leader).0, signed_in("admin"), copy kim] {
      added_id = kim.send(Server.pots.add(entry(bowl, own_id(potter))))
      give(kim, bowl_id, own_id(potter))
      expect page_of(potter, added_id).card.is_mine and page_of(potter, bowl_id).card.is_mine
    }
  })
}

test "a member can't add a pot in another's name, give theirs away or take one" with scenarios {
  play(() => {
    Club { kim, ann, bo, bowl_id, bowl } = Club()
    bos_id = bo.send(Server.pots.add(entry(bowl)))
    before = kim.send(Server.gallery.all_pots())

    // The words don't tell them whether there's such an account.
    refusal = "Only a kiln leader can put a pot in someone else's name."
    for id in [own_id(bo), "nobody"] {
      expect ann.send(Server.pots.add(entry(bowl, id))) fails e and e.message == refusal
      expect give(ann, bowl_id, id) fails e and e.message == refusal
    }

    expect give(ann, bos_id, own_id(ann)) fails e and e.kind is :forbidden
    expect kim.send(Server.gallery.all_pots()) == before
  })
}

test "the server refuses no potter, a newcomer, a disabled account and an invitation"
    with scenarios {
  play(() => {
    Club { kim, bowl_id, bowl, .. } = Club()
    before = kim.send(Server.gallery.all_pots())
    var ids: List<Text?> = [none, some(""), some("nobody")]
    for id in add_outsiders(kim) { ids.push(id) }
    for id in ids {
      expect kim.send(Server.pots.add(entry(bowl, id))) fails e
        and e.message == not_a_member
        and e.field == "potter_id"
      expect give(kim, bowl_id, id) fails e and e.message == not_a_member and e.field == "potter_id"
    }

    expect kim.send(Server.gallery.all_pots()) == before
  })
}

test "a rated pot keeps its potter, and the refusal doesn't tell who rated it" with scenarios {
  play(() => {
    Club { kim, bo, bowl_id, .. } = Club()
    others = [copy kim, bo, invited("Lee", :leader).0]
    rater = others[each(0..3)]
    rater.send(Server.ratings.rate(bowl_id, 2))
    before = page_of(kim, bowl_id)
    for other in others {
      expect give(kim, bowl_id, own_id(other)) fails e
        and e.message == "This pot has been rated, so its potter is fixed."
    }

    expect page_of(kim, bowl_id) == before
    rater.send(Server.ratings.take_back(bowl_id))
    give(kim, bowl_id, own_id(rater))
    expect page_of(rater, bowl_id).card.is_mine
  })
}

test "if a pot is given to a member just as they rate it, only one of those succeeds"
    with scenarios {
  play(() => {
    Club { kim, ann, bo, bowl_id, bowl } = Club()
    giving = Edit.of(entry(bowl, own_id(ann)), entry(bowl, own_id(bo)))
    simulate(only: [], () => {
      worked = tasks.map_index(2, i => if i == 0 {
        kim.post_call(Server.pots.correct(bowl_id, giving)).status() == 200
      } else {
        bo.post_call(Server.ratings.rate(bowl_id, 5)).status() == 200
      })

      card = page_of(bo, bowl_id).card
      expect worked[0] != worked[1]
      expect card.is_mine == worked[0] and (card.score is not none) == worked[1]
    })
  })
}
