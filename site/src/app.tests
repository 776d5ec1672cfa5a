import test_tabs { css, open_tab, role }
import ./helpers { import_cells, open_document }
import ./samples { Starter }

with test_tabs

test "the example in README.md runs as it's shown" {
  tab = open_tab("/")
  tab.click("New")
  tab.click("Blank draft")
  import_cells(tab, """
    Group,Feature,Needs,Essential group
    Transport,HTTPS,TLS,yes
    Transport,MQTT,,yes
    Security,TLS,,no
    """)
  tab.click(role(:tab, "Profile"))
  expect tab.texts(css(".bench h2")) == ["These two conform, and can’t talk"]
  expect tab.texts(css(".finding"))
    == ["In Transport, the sender has only MQTT and the receiver has only HTTPS."]

  for whom in ["senders", "receivers"] { tab.click("HTTPS: required for {whom}") }
  expect tab.texts(css(".bench h2")) == ["Any two conforming products can talk"]

  tab.click(role(:tab, "Requirements"))
  expect tab.texts(css("tbody tr:has(strong) td")).chunks(6).map(row => row.join(" | ")) == [
    "§1.1 | HTTPS | Transport | MUST | MUST | TLS",
    "§1.2 | MQTT | Transport | MAY | MAY | ",
    "§2.1 | TLS | Security | MUST Needed by HTTPS | MUST Needed by HTTPS | ",
  ]
}

test "every screen fits a phone, and the count of gaps stays in sight" {
  tab = open_tab("/")
  tab.resize(360, 740)
  tab.click("Shared keys: required for senders")
  expect tab.texts(css(".tally span")) == ["4 gaps left"]
  tab.click("Shared keys: required for receivers")
  expect tab.texts(css(".tally span")) == ["3 gaps left"]
  expect 0.0 <= tab.bounding_box(css(".tally")).y < 20.0
  for screen in Screen.all {
    tab.click(role(:tab, screen.title))
    expect not tab.overflows_horizontally(css("html"))
  }
}

test "a finished profile leads on to its checklist" {
  tab = open_tab("/")
  for name in ["MQTT", "Signed readings"] { tab.click("{name}: required for senders") }
  tab.click("Signed readings: required for receivers")
  tab.click("See the checklist")
  expect tab.is_visible("Checklist for implementers")
}

test "no screen panics under random use" {
  set_time_limit(120s)
  tab = open_tab("/")
  tab.click(role(:tab, each("Profile", "Requirements", "Checklist", "Draft standard")))
  tab.run_random_steps(40)
}

test "the background reaches the bottom of the window on Draft standard" {
  tab = open_tab("/")
  tab.resize(1366, 850)
  tab.click(role(:tab, "Draft standard"))
  expect tab.bounding_box(css("body")).height >= 850.0
}

test "the background fills any window on every screen, however little is on it" {
  set_time_limit(120s)
  tab = open_document(each(Starter.blank, Starter.cold_chain).document())
  for screen in Screen.all {
    tab.click(role(:tab, screen.title))
    for (width, height) in [(360, 740), (1366, 850), (2560, 3000)] {
      tab.resize(width, height)
      body = tab.bounding_box(css("body"))
      expect body.x <= 0.0 and body.width >= tab.bounding_box(css("html")).width
      expect body.y <= 0.0 and body.y + body.height >= F64(height)
    }
  }
}
