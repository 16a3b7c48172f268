// Scenes run the real main on a simulated network, disk and clock. items.tests has examples.
import test_tabs { css, open_tab }
import server/scenarios { wait }
import ./account { sign_in_by_form }
import ./items { add_by_form }
import ./scenes { declared, figures, steward_of }  // Some of these are only for stet eval.

// Starts the server and runs a scene. Put any settings that the server needs here, as in "LIMIT=5".
pub fn play(scene: fn()) {
  settings: [Str] = [
    "ADMIN_EMAIL=admin@example.com",
    "ADMIN_PASSWORD=a-password",
    "SMTP={scenarios.mail_relay_address("smtp")}",
    "MAIL_FROM=app@example.com",
    "SITE_URL=https://app.example",
  ]

  scenarios.run(main, settings: settings, scene)
}

test "the example in README.md goes as it says" with scenarios, test_tabs {
  set_time_limit(120s)
  play(() => {
    tab = open_tab("/")
    sign_in_by_form(tab, "admin", "a-password")
    tab.click("Buildings")
    for name in ["Library", "Gym"] {
      tab.click("Add a building")
      tab.type("Name", name)
      tab.type("Stewards", "admin")
      tab.click("Admin (admin@example.com)")
      tab.click("Add")
    }

    tab.click("Library")
    add_by_form(tab, "Chiller", "40")
    add_by_form(tab, "Lights", "5")
    tab.click(css("nav a", text: "Buildings"))
    tab.click("Gym")
    add_by_form(tab, "Pump", "10")

    tab.click("Roll call")
    tab.type("What's happening", "Storm")
    tab.type("Kilowatts to cut", "55")
    tab.click("Declare an event")
    expect tab.texts(css(".proposed .item-text")) == ["Pump 10 kW", "Chiller 40 kW", "Lights 5 kW"]
    tab.click("Ask for 3 items, 55 kW")
    expect figures(tab)[..3] == ["0 kW", "55 kW", "55 kW"]
    for item in ["Chiller in Library", "Pump in Gym"] {
      tab.click("It's off: {item}")
      tab.click("Yes, it's off")
    }

    tab.click("Can't spare it: Lights in Library")
    tab.click("Keep it on today")
    expect figures(tab)[..3] == ["50 kW", "0 kW", "5 kW"]

    wait(6m)
    tab.click("End event")
    tab.click("End it")
    expect tab.texts(css(".still-off hgroup strong")) == ["50 kW"]
    tab.click("History")
    tab.click("Storm")
    expect figures(tab) == ["55 kW", "50 kW", "50 kW", "5 kWh"]
    tab.click("Buildings")
    expect tab.texts(css("tbody tr")) == ["Gym 1 Admin 10 kW 1 kWh", "Library 2 Admin 45 kW 4 kWh"]
  })
}
