import calls { Seen }
import server/scenarios
import ./helpers { Club }
import ./main { play }
import ./pots

test "nobody can rate their own pot, not even a kiln leader" with scenarios {
  play(() => {
    Club { kim, ann, bowl_id, bowl, .. } = Club()
    kims_id = kim.send(Server.pots.add(bowl))
    for (potter, id) in [(ann, bowl_id), (kim, kims_id)] {
      expect potter.send(Server.ratings.rate(id, 5)) fails e
        and e.message == "You can't rate your own pot."
      expect potter.send(Server.ratings.of_pot(id)).stars.is_empty()
    }
  })
}

test "a member has one rating of a pot, which they can change or take back" with scenarios {
  play(() => {
    Club { kim, ann, bo, bowl_id, .. } = Club()
    kim.send(Server.ratings.rate(bowl_id, 4))
    bo.send(Server.ratings.rate(bowl_id, 5))
    bo.send(Server.ratings.rate(bowl_id, 2))
    ann.send(Server.ratings.take_back(bowl_id))
    opinions = bo.send(Server.ratings.of_pot(bowl_id))
    expect opinions.stars == [2, 4] and opinions.mine == 2

    bo.send(Server.ratings.take_back(bowl_id))
    expect bo.send(Server.ratings.of_pot(bowl_id)).stars == [4]
  })
}

test "only a kiln leader can remove a rated pot, and just its ratings go with it" with scenarios {
  play(() => {
    Club { kim, ann, bo, bowl_id, bowl } = Club()
    other_id = ann.send(Server.pots.add(bowl))
    for id in [copy bowl_id, copy other_id] { bo.send(Server.ratings.rate(id, 1)) }
    removal = Server.pots.remove(bowl_id, Seen.of(bowl))
    expect ann.send(removal) fails e and e.message.starts_with("This pot has been rated")
    kim.send(removal)
    expect bo.send(Server.ratings.of_pot(bowl_id)).stars.is_empty()
    expect bo.send(Server.ratings.of_pot(other_id)).stars == [1]
    expect bo.send(Server.ratings.rate(bowl_id, 1)) fails e
      and e.message == "That pot isn't on the shelf any more."
  })
}
