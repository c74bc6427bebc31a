import test_tabs { css, open_tab, role }
import ./navigation { Screen }
import ./shop { enter, headline, open_shop }

with test_tabs

test "the page opens on the sample range" {
  expect open_tab("/").texts(css(".headline")) == ["34% of visits see a picture of the wrong sofa."]
}

test "the overview totals the verdicts, and sketches the most visited mistakes" {
  tab = open_shop()
  expect tab.texts(css(".headline")) == ["40% of visits see a picture of the wrong sofa."]
  expect tab.texts(css(".lead"))[0].starts_with("2 of 8 listings have been photographed.")
  expect tab.texts(css(".summary .legend li"))
    == ["Accurate 2 listings · 600 visits", "Misleading 6 listings · 400 visits"]
  expect tab.texts(css(".worst header > :first-child"))
    == ["Small · Rust · Oak", "Large · Rust · Oak", "Large · Moss · Steel"]
  expect tab.texts(css(".worst .wrong")) == ["Moss", "Moss", "Oak"]
}

test "a sketch draws the borrowed sofa, and rings only what it gets wrong" {
  tab = open_shop()
  expect tab.attribute(css(".worst li:nth-child(2) .shown svg"), "aria-label") == "Large · Moss"
  expect tab.attribute(css(".worst li:nth-child(2) .mistake"), "data-feature") == "fabric"
  expect tab.count(css(".worst li:nth-child(2) .leg")) == 0
  expect tab.attribute(css(".worst li:nth-child(3) .mistake"), "data-feature") == "legs"
  expect tab.count(css(".worst li:nth-child(3) .shown .leg[data-shape=taper]")) == 2
  expect tab.count(css(".worst li:nth-child(3) .sold .leg[data-shape=hairpin]")) == 2
}

test "every screen fits a phone" {
  set_time_limit(120s)
  tab = open_tab("/")
  tab.resize(360, 740)
  for screen in Screen.all {
    tab.click(role(:tab, screen.label))
    expect not tab.overflows_horizontally(css("html"))
  }
}

test "on a phone, a listing that's opened has its title on the screen" {
  tab = open_shop()
  tab.resize(360, 740)
  tab.click("Large · Moss · Steel")
  expect 0.0 < tab.bounding_box(css(".headline")).y < 700.0
}

test "the sample's day fits its minutes, and taking it wins what was promised" {
  set_time_limit(120s)
  tab = open_tab("/")
  tab.click("Plan a shoot")
  expect tab.texts(css(".step .minutes"))
      .sum(it => it.cut(' ').0.to_int() else panic("it's a number"))
    <= 480
  promised = tab.texts(css(".gain strong"))[0]
  tab.click("Mark all as taken")
  tab.click("Mark as taken")
  expect promised == "66% → 83%" and tab.texts(css(".gain strong"))[0].starts_with("83% →")
}

test "the example in README.md goes as it says" {
  set_time_limit(120s)
  tab = open_tab("/")
  expect headline(tab) == "34% of visits see a picture of the wrong sofa."
  tab.click("Plan a shoot")
  expect headline(tab) == "21 shots would repair 45 listings with 21,356 visits."
  expect tab.value("Available minutes") == "480"
  enter(tab, "Available minutes", "120")
  expect headline(tab) == "4 shots would repair 8 listings with 5,951 visits."
  expect tab.texts(css(".timeline strong")) == ["118 of 120 min"]
  tab.click("Can't bring 2-seater · Rust velvet · Steel hairpin")
  expect headline(tab) == "4 shots would repair 8 listings with 5,951 visits."
  tab.click("Download")
  expect tab.downloads()[0].name == "shoot-list.csv"
  expect tab.downloads()[0].text().lines() == [
    "Start,Minutes,Step,Sofa,Listings repaired,Visits repaired",
    "0:00,30,Set up the studio,,,",
    "0:30,15,Carry in 2-seater · Rust velvet · Walnut bun,,,",
    "0:45,10,Set the lights: Daylight,,,",
    "0:55,9,Shoot: Room view,2-seater · Rust velvet · Walnut bun,1,1056",
    "1:04,10,Set the lights: Softbox,,,",
    "1:14,5,Shoot: Side view,2-seater · Rust velvet · Walnut bun,2,1299",
    "1:19,15,Carry in Chaise end · Rust velvet · Steel hairpin,,,",
    "1:34,5,Shoot: Side view,Chaise end · Rust velvet · Steel hairpin,2,1859",
    "1:39,10,Set the lights: Daylight,,,",
    "1:49,9,Shoot: Room view,Chaise end · Rust velvet · Steel hairpin,3,1737",
  ]
  tab.click("Mark all as taken")
  tab.click("Mark as taken")
  tab.click(role(:tab, "Outline"))
  expect headline(tab) == "29% of visits see a picture of the wrong sofa."
}

test "random clicks and keys break nothing, from any screen" {
  set_time_limit(120s)
  tab = open_shop()
  tab.click(role(:tab, each("Outline", "Listings", "Shoot day", "Camera views", "Range")))
  tab.run_random_steps(40)
}
