// A rated pot is evidence about other people's, so it stays as it was rated.
import calls { Edit }
import server/scenarios
import server/scenarios { becomes_true, TestClient }
import ./gallery
import ./main { play }
import ./pots { PotDetails }
import ./season { Season }

// ## Its firing

fn correct_pot(who: TestClient, id: Str, change: fn(edit PotDetails)) {
  saved = who.send(Server.gallery.one_pot(id)).details
  var details = copy saved
  change(edit details)
  _ = who.send(Server.pots.correct(id, Edit.of(saved, details)))
}

fn move(club: Season, who: TestClient, pot: Str, firing: Str) {
  correct_pot(who, club.id(pot), it => it.firing_id = club.id(firing))
}

fn look_at(club: Season, pot: Str) -> gallery.PotPage {
  club.bo.send(Server.gallery.one_pot(club.id(pot)))
}

test "a potter can't hide a rated pot in another firing" with scenarios {
  play(() => {
    club = Season()
    expect move(club, club.ann, "Rust bowl", "Frost") fails e
      and e.message == "This pot has been rated, so only a kiln leader can change its firing."
    expect look_at(club, "Rust bowl").card.firing == "Gale"
    expect look_at(club, "Rust cup").card.verdict is some(:glaze)

    correct_pot(club.ann, club.id("Rust bowl"), it => it.notes = "It crawled.")
    expect look_at(club, "Rust bowl").details.notes == "It crawled."
    move(club, club.ann, "Amber dish", "Thaw")
    expect look_at(club, "Amber dish").card.firing == "Thaw"
  })
}

test "a kiln leader moves a rated pot, and its ratings go with it" with scenarios {
  play(() => {
    club = Season()
    move(club, club.kim, "Rust bowl", "Frost")
    bowl = look_at(club, "Rust bowl").card
    expect bowl.firing == "Frost" and bowl.score == 10 and bowl.verdict is some(:too_few)
    expect look_at(club, "Rust cup").card.verdict is some(:too_few)
  })
}
