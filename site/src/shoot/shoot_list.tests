import test_tabs { css }
import ../rules/examples { side }
import ../shop {
  enter, open_listing, open_shoot, opening_totals, other_range, remove_sofa, save_elsewhere,
  saved_catalog, set_shot, shots_by_name, small_catalog, steps, totals,
}

with test_tabs

test "the list has every step at its time, and credits each listing once" {
  tab = open_shoot(small_catalog())
  expect steps(tab) == [
    "0:00 Set up the studio",
    "0:10 Carry in Small · Rust · Oak",
    "0:25 Set the lights: Daylight",
    "0:30 Shoot: Front",
    "0:40 Set the lights: Softbox",
    "0:45 Shoot: Side",
    "0:50 Carry in Large · Moss · Steel",
    "1:05 Shoot: Side",
  ]
  expect tab.texts(css(".credit")) == [
    "Counts toward a later shot's repairs",
    "Repairs 1 listing · 120 visits",
    "Repairs 2 listings · 120 visits",
  ]
  expect tab.has_text(css(".end-of-day"), "Finished, with 5 min to spare")
  tab.click("Repairs 2 listings · 120 visits")
  expect tab.texts(css(".repaired button")) == ["Large · Moss · Steel", "Small · Moss · Steel"]
}

test "slow lights group the list by lighting" {
  tab = open_shoot(small_catalog())
  enter(tab, "Available minutes", "600")
  enter(tab, "Lighting change minutes", "60")
  expect tab.texts(css(".step:first-child .task")).sorted()
    == ["Set the lights: Daylight", "Set the lights: Softbox", "Set up the studio"]
}

test "a sofa that can't be brought is replaced by one that looks the same" {
  tab = open_shoot(small_catalog())
  tab.click("Can't bring Large · Moss · Steel")
  expect steps(tab).has("0:50 Carry in Small · Moss · Steel")
  expect tab.texts(css(".headline")) == ["3 shots would repair 3 listings with 240 visits."]
}

test "taking the shots repairs just what was promised, but only once it's confirmed" {
  tab = open_shoot(small_catalog())
  tab.click("Mark all as taken")
  tab.press("escape")
  expect tab.is_disabled("Undo last change")
  tab.click("Mark all as taken")
  tab.click("Mark as taken")
  expect totals(tab) == ["Accurate 5 listings · 840 visits", "Misleading 3 listings · 160 visits"]
  tab.click("Undo last change")
  expect totals(tab) == opening_totals
}

test "marking the shots as taken keeps a photo that was attached while the question was open" {
  var catalog = small_catalog()
  tab = open_shoot(catalog)
  tab.click("Mark all as taken")
  set_shot(edit catalog, "Large · Moss · Steel", side, "d.jpg", file: "photo-1")
  save_elsewhere(tab, catalog)
  tab.click("Mark as taken")
  open_listing(tab, "Large · Moss · Steel")
  expect tab.texts(css(".source"))[1] == "Its own shot, d.jpg"
  expect totals(tab)[0] == "Accurate 5 listings · 840 visits"
}

test "shots aren't marked in another range that was opened while the question was open" {
  tab = open_shoot(small_catalog())
  tab.click("Mark all as taken")
  save_elsewhere(tab, other_range())
  tab.click("Mark as taken")
  expect totals(tab) == opening_totals
}

test "whatever another tab does meanwhile, just the listed shots are marked, or else none is" {
  set_time_limit(120s)
  var catalog = small_catalog()
  tab = open_shoot(catalog)
  tab.click("Mark all as taken")
  meanwhile = each("visits", "other sofas", "other views", "no sofa", "no listing", "no view")
  match meanwhile {
    "visits" => catalog.change_listings(it => it.visits = 1)
    "other sofas" => catalog = other_range()
    "other views" => catalog.rename_camera(side.id, "Back")
    "no sofa" => catalog.remove_option(:legs, catalog.range.legs[1].id)
    "no listing" => remove_sofa(edit catalog, "Large · Moss · Steel")
    else => catalog.remove_camera(side.id)
  }

  save_elsewhere(tab, catalog)
  tab.click("Mark as taken")
  saved = saved_catalog(tab)
  if meanwhile == "visits" {
    expect tab.is_visible("Attached 3 shots.")
    expect shots_by_name(saved).filter(it => not shots_by_name(catalog).has(it))
      == ["Large · Moss · Steel: Side", "Small · Rust · Oak: Front", "Small · Rust · Oak: Side"]
  } else {
    expect saved == catalog
    expect tab.has_text(css(".toast"), "nothing was attached")
  }
}

test "the download has the same steps" {
  tab = open_shoot(small_catalog())
  tab.click("Download")
  file = tab.downloads()[0]
  rows = file.text().lines()
  expect rows.size == 9
  expect rows[2] == "0:10,15,Carry in Small · Rust · Oak,,,"
  expect rows[8] == "1:05,5,Shoot: Side,Large · Moss · Steel,2,120"
}

test "on a phone, a link to a shot's repairs stays clear of the step's minutes" {
  var catalog = small_catalog()
  scale = each(1, 1_000_000)
  catalog.change_listings(it => it.visits *= scale)
  tab = open_shoot(catalog)
  tab.resize(360, 740)
  minutes = tab.bounding_boxes(css(".step:has(.link.credit) .minutes"))
  expect minutes.size == 2
  for at, link in tab.bounding_boxes(css(".link.credit")) {
    expect link.x + link.width <= minutes[at].x
  }

  expect not tab.overflows_horizontally(css(".work"))
}
