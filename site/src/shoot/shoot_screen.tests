import test_tabs { css, role }
import ../rules/catalog { empty_catalog }
import ../shop { enter, headline, mark_all, open_shoot, small_catalog }

with test_tabs

// Small Rust Oak in both views takes 50 minutes, and wins 120 visits. The front of Large Rust would
// win 110 more in 25 minutes, but the side of a Moss Steel sofa wins 50 + 70 in 20.
test "the day goes to the shots that repair the most visits" {
  tab = open_shoot(small_catalog())
  expect headline(tab) == "3 shots would repair 3 listings with 240 visits."
  expect tab.texts(css(".meters strong")) == ["60% → 84%", "70 of 75 min"]
  expect tab.texts(css(".timeline li")) == [
    "Setup, 10 min",
    "2 furniture moves, 30 min",
    "2 lighting changes, 10 min",
    "3 shots, 20 min",
  ]
  tab.click("Map of repairs")
  expect tab.count(css(".cell[data-verdict=repaired]")) == 3
  expect tab.count("Small · Rust · Oak: Repaired, 120 visits") == 1
}

test "the timeline and the gain are drawn to scale" {
  tab = open_shoot(small_catalog())
  whole = tab.bounding_box(css(".timeline .track")).width
  setup = tab.bounding_box(css(".track [data-activity=setup]")).width
  expect (setup / whole * 75.0).round() == 10.0
  for (verdict, percent) in [("accurate", 60.0), ("repaired", 24.0)] {
    expect (tab.bounding_box(css(".gain [data-verdict={verdict}]")).width / whole * 100.0).round()
      == percent
  }
}

test "a minute less, or a longer setup, drops what no longer fits" {
  tab = open_shoot(small_catalog())
  enter(tab, "Available minutes", "35")
  expect headline(tab) == "1 shot would repair 2 listings with 120 visits."
  enter(tab, "Available minutes", "34")
  expect headline(tab) == "The day is too short to repair a listing."
  enter(tab, "Setup minutes", "9")
  expect tab.texts(css(".timeline strong")) == ["34 of 34 min"]
}

test "the slider sets the day, and a long one repairs everything" {
  tab = open_shoot(small_catalog())
  tab.type("Length of the day", "480")
  expect tab.value("Available minutes") == "480"
  expect headline(tab) == "5 shots would repair 6 listings with 400 visits."
  tab.click("Undo last change")
  expect tab.texts(css(".length strong")) == ["1 h 15 min"]
}

test "once a day has repaired everything, each screen says so" {
  tab = open_shoot(small_catalog())
  enter(tab, "Available minutes", "105")
  expect headline(tab) == "5 shots would repair 6 listings with 400 visits."
  expect tab.texts(css(".timeline strong")) == ["105 of 105 min"]
  mark_all(tab)
  expect headline(tab) == "There's nothing left to shoot."
  tab.click(role(:tab, "Outline"))
  expect headline(tab) == "Every listing shows the sofa that it sells."
  tab.click(role(:tab, "Camera views"))
  expect tab.texts(css(".coverage"))
    == ["No listing lacks this view.", "No listing lacks this view."]
}

test "minutes that make no sense leave the plan alone" {
  tab = open_shoot(small_catalog())
  for nonsense in ["-1", "1441", "soon", ""] { enter(tab, "Furniture move minutes", nonsense) }
  expect tab.texts(css(".timeline strong")) == ["70 of 75 min"]
}

test "an empty list says why it's empty" {
  expect headline(open_shoot(empty_catalog())) == "There's nothing to photograph yet."
  var catalog = small_catalog()
  for id in catalog.nodes.map(it => it.id) {
    catalog.change_listing(id, it => it.is_available = false)
  }

  tab = open_shoot(catalog)
  expect headline(tab) == "None of the sofas that are needed can be brought in."
  tab.click("8 sofas can't be brought in")
  tab.click("Allow Large · Moss · Steel")
  expect headline(tab) == "1 shot would repair 2 listings with 120 visits."
}

test "in a short window, the studio's form scrolls by itself, so none of it is out of reach" {
  tab = open_shoot(small_catalog())
  tab.resize(1280, 400)
  expect tab.bounding_box(css(".controls")).height <= 400.0
  tab.resize(360, 400)
  expect tab.bounding_box(css(".controls")).height > 400.0
}
