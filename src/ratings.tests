import calls { Seen }
import test_tabs { css }
import server/scenarios { anonymous }
import ./account
import ./helpers { Club, entry, own_id, page_of, signed_in }
import ./main { play }
import ./people
import ./pots
import ./season { Season }

test "nobody can rate their own pot, not even a kiln leader" with scenarios {
  play(() => {
    Club { kim, ann, bowl_id, bowl, .. } = Club()
    kims_id = kim.send(Server.pots.add(entry(bowl, own_id(kim))))
    for (potter, id) in [(ann, bowl_id), (kim, kims_id)] {
      expect potter.send(Server.ratings.rate(id, 5)) fails e
        and e.message == "You can't rate your own pot."
      expect potter.send(Server.ratings.of_pot(id)).stars.is_empty()
    }
  })
}

test "a member has one rating of a pot, which they can change or take back" with scenarios {
  play(() => {
    Club { kim, ann, bo, bowl_id, .. } = Club()
    kim.send(Server.ratings.rate(bowl_id, 4))
    bo.send(Server.ratings.rate(bowl_id, 5))
    bo.send(Server.ratings.rate(bowl_id, 2))
    ann.send(Server.ratings.take_back(bowl_id))
    opinions = bo.send(Server.ratings.of_pot(bowl_id))
    expect opinions.stars == [2, 4] and opinions.mine == 2

    bo.send(Server.ratings.take_back(bowl_id))
    expect bo.send(Server.ratings.of_pot(bowl_id)).stars == [4]
  })
}

test "only a kiln leader can remove a rated pot, and just its ratings go with it" with scenarios {
  play(() => {
    Club { kim, ann, bo, bowl_id, bowl } = Club()
    other_id = ann.send(Server.pots.add(entry(bowl)))
    for id in [copy bowl_id, copy other_id] { bo.send(Server.ratings.rate(id, 1)) }
    removal = Server.pots.remove(bowl_id, Seen.of(bowl))
    expect ann.send(removal) fails e and e.message.starts_with("This pot has been rated")
    kim.send(removal)
    expect bo.send(Server.ratings.of_pot(bowl_id)).stars.is_empty()
    expect bo.send(Server.ratings.of_pot(other_id)).stars == [1]
    expect bo.send(Server.ratings.rate(bowl_id, 1)) fails e
      and e.message == "That pot isn't on the shelf any more."
  })
}

test "a disabled member's rating keeps counting, and is still theirs once they're enabled"
    with scenarios {
  play(() => {
    Club { kim, ann, bo, bowl_id, .. } = Club()
    bo_id = own_id(bo)
    bo.send(Server.ratings.rate(bowl_id, 2))
    kim.send(Server.people.set_disabled(bo_id, true))
    expect page_of(ann, bowl_id).card.score == 20
    expect anonymous().send(Server.account.sign_in("bo@example.com", "a-password")) fails e
      and e.message == "That account has been disabled."

    kim.send(Server.people.set_disabled(bo_id, false))
    opinions = signed_in("Bo").send(Server.ratings.of_pot(bowl_id))
    expect opinions.stars == [2] and opinions.mine == 2
  })
}

// The bowl was fired on February 20, nine days before a scene starts.
test "a rating is asked for until 90 days after the firing, and can still be given later"
    with scenarios {
  play(() => {
    bowl_id = Club().bowl_id
    scenarios.kill()
    scenarios.wait(24h * 81)
    scenarios.start([])
    bo = signed_in("Bo")
    expect bo.send(Server.ratings.to_do()).size == 1
    scenarios.wait(24h)
    expect bo.send(Server.ratings.to_do()).is_empty()
    bo.send(Server.ratings.rate(bowl_id, 3))
  })
}

// ## Through the page

test "a pot's score and its spread of stars follow each rating" with scenarios, test_tabs {
  play(() => {
    Club { kim, ann, bo, bowl_id, .. } = Club()
    kim.send(Server.ratings.rate(bowl_id, 5))
    (rater, potter) = (bo.open_tab("/pots/{bowl_id}"), ann.open_tab("/pots/{bowl_id}"))
    expect not potter.is_visible("Give Bowl 5 stars") and not potter.is_visible("Remove")

    rater.click("Give Bowl 2 stars")
    expect rater.texts(css(".overall > *")) == ["3.5", "2 ratings"]
    expect rater.texts(css(".spread .number")) == ["1", "0", "0", "1", "0"]
    expect rater.count(css(".lit")) == 2
    expect rater.attribute(css(".spread li:first-child .bar span"), "style")?.contains("width: 50%")
      == true
    expect scenarios.becomes_true(15s, () => potter.is_visible("3.5"))

    rater.click("Take back your rating of Bowl")
    expect rater.texts(css(".overall > *")) == ["5.0", "1 rating"] and rater.count(css(".lit")) == 0
  })
}

test "a member works through the pots that they haven't rated" with scenarios, test_tabs {
  play(() => {
    club = Season()
    expect club.ann.open_tab("/rate").is_visible("There's nothing left for you to rate.")
    expect club.ann.send(Server.ratings.sheet(club.id("Gale"))).entries.is_empty()

    tab = club.bo.open_tab("/rate")
    expect tab.texts(css(".list a")) == ["Rate 2 pots", "Rate 1 pot", "Rate 2 pots"]
    expect tab.texts(css(".to-rate")) == ["5"]
    tab.click("Rate 1 pot")
    expect tab.is_visible("Rate Gale") and tab.is_visible("4 of 5 rated")
    tab.click("Give Amber bottle 4 stars")
    expect tab.is_visible("5 of 5 rated") and tab.texts(css(".to-rate")) == ["4"]
    expect tab.texts(css(".star-picker strong"))
      == ["Disappointing", "Decent", "Decent", "Failed", "Lovely"]
  })
}
