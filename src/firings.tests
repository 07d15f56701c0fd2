import test_tabs { css }
import server/scenarios
import ./account { signed_in }
import ./main { play }
import ./people { new_member }

pub fn firing_on(date: Str, name: rows.Name = "First load") -> FiringDetails {
  FiringDetails { name, date: time.Date.parse(date) else panic("that isn't a date") }
}

test "the log lists the latest firing first, whenever it was recorded" with scenarios, test_tabs {
  play(() => {
    admin = signed_in("admin")
    for (date, name) in [
      ("2027-02-20", "Morning"), ("2027-01-09", "Frost"), ("2027-02-20", "Dusk"),
    ] {
      _ = admin.send(Server.firings.record(firing_on(date, name)))
    }

    tab = new_member("ann").open_tab("/")
    expect tab.texts(css("tbody tr > :first-child")) == ["Dusk", "Morning", "Frost"]
  })
}

test "a member can't record a firing" with scenarios {
  play(() => {
    recording = Server.firings.record(firing_on("2027-02-20"))
    expect new_member("ann").send(recording) fails e and e.kind is :forbidden
  })
}

// A scene starts on March 1, just after 09:00 UTC, which is an hour before March 2 first begins.
test "a firing can't be recorded until its day has begun somewhere" with scenarios {
  play(() => {
    (admin, recording) = (signed_in("admin"), Server.firings.record(firing_on("2027-03-02")))
    expect admin.send(recording) fails e and e.message.starts_with("That day hasn't come yet.")
    scenarios.wait(1h)
    _ = admin.send(recording)
  })
}
