// Scenes run the real main on a simulated network, disk and clock.
import test_tabs { css }
import server/scenarios
import ./account { signed_in }  // so that stet eval has it
import ./survey { full_survey, second_round, set_district }

// Starts the server and runs a scene.
pub fn play(scene: fn()) { play_on([], scene) }

// The same, on a disk that starts with these files.
pub fn play_on(files: [(Str, [u8])], scene: fn()) {
  settings: [Str] = [
    "ADMIN_EMAIL=carmen@example.com",
    "ADMIN_PASSWORD=a-password",
    "SMTP={scenarios.mail_relay_address("smtp")}",
    "MAIL_FROM=app@example.com",
    "SITE_URL=https://app.example",
  ]

  scenarios.run(main, settings: settings, files: files, scene)
}

test "no screen is wider than a phone, a tablet or a laptop" with scenarios, test_tabs {
  set_time_limit(5m)
  play(() => {
    survey = full_survey()
    survey.move_on_from(1)
    survey.report_meals(2, second_round)
    district = "san sebastian ".repeat(5) + "de huanca"
    set_district(survey, "Paru Paru", district)
    tab = survey.carmen.open_tab("/?lang={each("en", "es")}")
    in_address = district.replace(" ", "%20")
    community = "/communities/{survey.amaru}"
    for address in [
      "/",
      "/slopes/{survey.meals}",
      "/communities",
      copy community,
      "{community}/report",
      "/field-sheet",
      "/settings",
      "/people",
      "/account",
      "/changes",
      "/?round=1",
      "/?district={in_address}",
      "/slopes/{survey.meals}?district={in_address}",
    ] {
      tab.visit(address)
      for width in [360, 780, 1100, 1280] {
        tab.resize(width, 800)
        expect not tab.overflows_horizontally(css("html"))
      }
    }
  })
}
