// The example in README.md, step by step. If this has to change, so does that.
import test_tabs { css, open_tab }
import server/scenarios { checkpoint }
import ./helpers { mailed_code, pick_glazes, sign_in_by_form }
import ./main { play }

// Each has its name, its firing, its glaze and its stars.
const pots: List<(Text, Text, Text, Text)> = [
  ("Tea bowl", "Morning", "Rust", "2 stars"),
  ("Vase", "Morning", "White", "4 stars"),
  ("Jar", "Morning", "White", "5 stars"),
  ("Cup", "Evening", "Rust", "1 star"),
  ("Dish", "Evening", "Rust", "2 stars"),
]

test "the README's example goes from an empty club to an explained pot" with scenarios, test_tabs {
  set_time_limit(3m)
  play(() => {
    admin = open_tab("/")
    sign_in_by_form(admin, "admin", "a-password")
    for name in ["Morning", "Evening"] {
      admin.visit("/firings/new")
      admin.type("Name", name)
      admin.click("Record the firing")
    }

    for name in ["Rust", "White"] {
      admin.visit("/glazes/new")
      admin.type("Name", name)
      admin.click("Add the glaze")
    }

    for (name, firing, glaze, _) in pots {
      admin.visit("/pots/new")
      admin.type("Name", name)
      admin.type("Firing", firing)
      admin.click("{firing} (Mar 1, 2027)")
      pick_glazes(admin, [glaze])
      admin.click("Add the pot")
    }

    since = checkpoint()
    admin.click("Your menu")
    admin.click("People")
    admin.type("Their name", "Bo")
    admin.type("Their email", "bo@example.com")
    admin.click("Invite")
    bo = open_tab("/reset#{mailed_code("Bo", since)}", browser: "private")
    bo.type("Password", "bos-password")
    bo.click("Set password")
    bo.click("Sign in with it")
    sign_in_by_form(bo, "Bo", "bos-password")

    for (firing, link) in [("Morning", "Rate 3 pots"), ("Evening", "Rate 2 pots")] {
      bo.visit("/rate")
      bo.click(link)
      for (name, _, _, stars) in pots.filter(it => it.1 == firing) {
        bo.click("Give {name} {stars}")
      }
    }

    bo.click("Pots")
    expect bo.texts(css("tbody .verdict")) == ["Too soon to say", "Too soon to say", "The glaze"]
    bo.click("Tea bowl")
    expect bo.texts(css(".overall .score, .finding h2, .figures, .culprits")) == [
      "2.0",
      "It points to the glaze",
      "Other glazes in this firing scored 4.5. In other firings, Rust scored 1.5.",
      "The glaze to look at: Rust",
    ]
    expect bo.texts(css(".group .tile a")) == ["Jar", "Vase", "Dish", "Cup"]
    expect bo.count(css(".caution")) == 2
  })
}
