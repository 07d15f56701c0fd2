import test_tabs { css }
import server/saved_state
import server/scenarios
import ./helpers { firing_on, invited, new_member, signed_in }
import ./main { play }
import ./pots
import ./season { Season }

test "the log lists the latest firing first, whenever it was recorded" with scenarios, test_tabs {
  play(() => {
    admin = signed_in("admin")
    for (date, name) in [
      ("2027-02-20", "Morning"), ("2027-01-09", "Frost"), ("2027-02-20", "Dusk"),
    ] {
      _ = admin.send(Server.firings.record(firing_on(date, name)))
    }

    tab = new_member("ann").open_tab("/firings")
    expect tab.texts(css("tbody tr > :first-child")) == ["Dusk", "Morning", "Frost"]
  })
}

test "a kiln leader records a firing, corrects it and removes it" with scenarios, test_tabs {
  play(() => {
    tab = invited("Kim", :leader).0.open_tab("/firings")
    tab.click("Record a firing")
    tab.type("Name", "Windy load")
    tab.type("Peak temperature (°C)", "9800")
    tab.type("Weather", "Gusty")
    tab.click("Record the firing")
    expect tab.is_visible("Enter a temperature from 500 to 1,400 °C.")
    tab.type("Peak temperature (°C)", "980")
    tab.click("Record the firing")
    expect tab.is_visible("Fired on Monday, March 1, 2027")
    expect tab.texts(css(".facts dd")) == ["Kim", "980 °C", "Gusty"]

    tab.click("Edit")
    tab.type("Date", "2027-04-01")
    tab.click("Save")
    expect tab.is_visible("That day hasn't come yet. Record a firing once it's done.")
    tab.type("Date", "2027-02-27")
    tab.click("Save")
    expect tab.is_visible("Fired on Saturday, February 27, 2027")

    tab.click("Remove")
    tab.click("Remove it")
    expect tab.is_visible("No firings have been recorded yet.")
  })
}

test "a member isn't offered changes to the log, and is refused them" with scenarios, test_tabs {
  play(() => {
    (ann, details) = (new_member("Ann"), firing_on("2027-02-20"))
    id = signed_in("admin").send(Server.firings.record(details))
    tab = ann.open_tab("/firings")
    expect not tab.is_visible("Record a firing")
    tab.click("First load")
    expect not tab.is_visible("Edit") and not tab.is_visible("Remove")

    refusal = "Only a kiln leader can change the log of firings."
    change = Edit.of(details, firing_on("2027-02-21"))
    expect ann.send(Server.firings.record(details)) fails e and e.message == refusal
    expect ann.send(Server.firings.correct(id, change)) fails e and e.message == refusal
    expect ann.send(Server.firings.remove(id, Seen.of(details))) fails e and e.message == refusal
  })
}

// A scene starts on March 1, just after 09:00 UTC, which is an hour before March 2 first begins.
test "a firing can't be recorded until its day has begun somewhere" with scenarios {
  play(() => {
    (admin, recording) = (signed_in("admin"), Server.firings.record(firing_on("2027-03-02")))
    expect admin.send(recording) fails e and e.message.starts_with("That day hasn't come yet.")
    scenarios.wait(1h)
    _ = admin.send(recording)
  })
}

const too_early = "Check the year. A firing can't be earlier than 1950."

test "a firing can't be recorded or corrected to a day before 1950" with scenarios {
  play(() => {
    club = Season()
    (frost, early) =
      (firing_on("2027-01-09", "Frost"), each("0027-01-02", "0027-01-09", "1949-12-31"))
    expect club.kim.send(Server.firings.record(firing_on(early))) fails e and e.message == too_early
    correction = Edit.of(frost, firing_on(early, "Frost"))
    expect club.kim.send(Server.firings.correct(club.id("Frost"), correction)) fails e
      and e.message == too_early
    expect club.bo.send(Server.firings.one(club.id("Frost"))).details == frost
    expect club.bo.send(Server.firings.list()).size == 3
  })
}

test "a day that's too early gets a message at the date" with scenarios, test_tabs {
  play(() => {
    club = Season()
    tab = club.kim.open_tab(each("/firings/new", "/firings/{club.id("Frost")}/edit"))
    tab.type("Name", "Long ago")

    // Stet's own date field stops the first of these before it's sent.
    for (day, message) in [("0027-01-02", "Enter the year in full."), ("1949-12-31", too_early)] {
      tab.type("Date", day)
      tab.click(css("form .primary"))
      expect tab.texts(css("div:has(> label > [type=date]) > .field-error")) == [message]
    }

    tab.type("Date", "1950-01-01")
    tab.click(css("form .primary"))
    expect tab.is_visible("Fired on Sunday, January 1, 1950")
  })
}

test "an earlier firing that's already saved keeps its pots, and any correction has to mend its day" {
  early = firing_on("0027-01-02")
  var db = State {}, tx = saved_state.fake_tx("kim", Moment.epoch(), 2)
  db.firings.insert("early", Firing { leader_id: "kim", details: early })
  db.glazes.insert("rust", rows.Glaze {
    author_id: "kim",
    details: rows.GlazeDetails { name: "Rust" },
  })

  before = copy db
  cup = rows.PotDetails { name: "Cup", firing_id: "early", glaze_ids: ["rust"] }
  _ = pots.add(edit db, edit tx, rows.PotEntry { details: cup, potter_id: "kim" })
  saved_state.run_rules(before, db, edit tx)
  expect tx.broken_rule is none
  expect Shelf(db, access.caller(tx)).all_cards().map(card => card.date) == [early.date]

  noted = FiringDetails { ..early, notes: "Windy." }
  expect correct(edit db, edit tx, "early", Edit.of(early, noted)) fails calls.CallError(e)
    and e.message == too_early
  mended = FiringDetails { ..noted, date: firing_on("1969-01-02").date }
  expect correct(edit db, edit tx, "early", Edit.of(early, mended)) == mended
}

test "a firing shows its own pots, and averages the rated ones" with scenarios, test_tabs {
  play(() => {
    tab = Season().kim.open_tab("/firings")
    expect tab.texts(css("tbody tr > :nth-child(5)")) == ["5", "5", "5"]
    expect tab.texts(css("tbody .score")) == ["3.0", "2.1", "3.8"]
    tab.click("Gale")
    expect tab.texts(css(".tile a"))
      == ["Amber bottle", "Rust bowl", "Sea dish", "White jar", "Copper vase"]
    expect tab.texts(css(".average .score")) == ["2.1"] and not tab.is_visible("Remove")
    tab.click("Add a pot")
    expect tab.value("Firing") == "Gale (Feb 6, 2027)"
  })
}

test "a name can come round again, but not twice in one day" with scenarios {
  play(() => {
    (admin, taken) = (signed_in("admin"), "That day already has a firing of that name.")
    (saturday, sunday) = (firing_on("2027-02-20"), firing_on("2027-02-21"))
    _ = admin.send(Server.firings.record(saturday))
    id = admin.send(Server.firings.record(sunday))
    expect admin.send(Server.firings.record(firing_on("2027-02-20", "FIRST LOAD"))) fails e
      and e.message == taken
    expect admin.send(Server.firings.correct(id, Edit.of(sunday, saturday))) fails e
      and e.message == taken
  })
}
