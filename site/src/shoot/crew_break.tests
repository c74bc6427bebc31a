import test_tabs { BrowserTab, css, open_tab, role }
import ../rules/catalog { Catalog }
import ../shop {
  change_sofa, enter, exported, headline, mark_all, open_backup, open_shoot, saved_catalog,
  shots_by_name, small_catalog, steps,
}

with test_tabs

// The shop with two hours, and only Small Rust Oak to hand. With no break, its list ends at 0:50.
fn one_sofa() -> Catalog {
  var catalog = small_catalog()
  catalog.studio.available = 120
  catalog.change_listings(it => it.is_available = false)
  change_sofa(edit catalog, "Small · Rust · Oak", it => it.is_available = true)
  catalog
}

fn set_break(tab: BrowserTab, break_minutes: Int, break_by: Int) {
  enter(tab, "Break minutes", "{break_minutes}")
  enter(tab, "Break by minutes", "{break_by}")
}

fn open_with_break(break_minutes: Int, break_by: Int) -> BrowserTab {
  tab = open_shoot(one_sofa())
  set_break(tab, break_minutes, break_by)
  tab
}

fn fields(tab: BrowserTab) -> (Text, Text) {
  (tab.value("Break minutes"), tab.value("Break by minutes"))
}

fn reload(tab: BrowserTab) {
  tab.reload()
  tab.click(role(:tab, "Shoot day"))
}

fn studio_time(tab: BrowserTab) -> Text { tab.texts(css(".timeline strong"))[0] }

fn legend(tab: BrowserTab) -> List<Text> { tab.texts(css(".timeline li")) }

const nonstop: List<Text> = [
  "0:00 Set up the studio",
  "0:10 Carry in Small · Rust · Oak",
  "0:25 Set the lights: Daylight",
  "0:30 Shoot: Front",
  "0:40 Set the lights: Softbox",
  "0:45 Shoot: Side",
]

const work: List<Text> = [
  "Setup, 10 min",
  "1 furniture move, 15 min",
  "2 lighting changes, 10 min",
  "2 shots, 15 min",
]

const break_at_40: List<Text> =
  nonstop[..4].list() + ["0:40 Take a break", "1:00 Set the lights: Softbox", "1:05 Shoot: Side"]

test "the break is on the screen, in print and in the download, and wins nothing" {
  tab = open_with_break(20, 40)
  expect steps(tab) == break_at_40
  expect studio_time(tab) == "70 of 120 min" and legend(tab) == work + ["Break, 20 min"]
  expect headline(tab) == "2 shots would repair 1 listing with 120 visits."
  expect tab.has_text(css(".end-of-day"), "Finished, with 50 min to spare")
  tab.click("Download")
  expect tab.downloads()[0].text().lines()[4..] == [
    "0:30,10,Shoot: Front,Small · Rust · Oak,0,0",
    "0:40,20,Take a break,,,",
    "1:00,5,Set the lights: Softbox,,,",
    "1:05,5,Shoot: Side,Small · Rust · Oak,1,120",
  ]
  tab.set_printing(true)
  expect steps(tab) == break_at_40 and tab.is_visible("Take a break")
}

test "the break has its share of the bar" {
  tab = open_with_break(20, 40)
  whole = tab.bounding_box(css(".timeline .track"))
  part = tab.bounding_box(css(".track [data-activity=rest]"))
  expect ((part.x - whole.x) / whole.width * 120.0).round() == 40.0
  expect (part.width / whole.width * 120.0).round() == 20.0
}

test "a break before a shot leaves the sofa and the lights in place" {
  tab = open_with_break(20, 39)
  expect steps(tab)[..3] == nonstop[..3]
  expect steps(tab)[3..] == [
    "0:30 Take a break",
    "0:50 Shoot: Front",
    "1:00 Set the lights: Softbox",
    "1:05 Shoot: Side",
  ]
  expect legend(tab) == work + ["Break, 20 min"]
  set_break(tab, 20, 49)
  expect steps(tab) == nonstop[..5].list() + ["0:45 Take a break", "1:05 Shoot: Side"]
}

test "a list that's finished in time has no break, and nor has one whose break is 0" {
  (break_minutes, break_by) = each((20, 50), (0, 40), (0, 0))
  tab = open_with_break(break_minutes, break_by)
  expect steps(tab) == nonstop and studio_time(tab) == "50 of 120 min" and legend(tab) == work
}

test "the setup comes first, however early the break is due" {
  tab = open_with_break(20, 0)
  expect steps(tab)[..3]
    == ["0:00 Set up the studio", "0:10 Take a break", "0:30 Carry in Small · Rust · Oak"]
  expect tab.texts(css(".end-of-day time")) == ["1:10"]
}

test "a day with several sofas has one break" {
  tab = open_shoot(small_catalog())
  enter(tab, "Available minutes", "240")
  set_break(tab, 30, 60)
  expect headline(tab) == "5 shots would repair 6 listings with 400 visits."
  expect studio_time(tab) == "135 of 240 min"
  starts = tab.texts(css(".step[data-activity=rest] time"))
  expect starts.size == 1 and starts[0] <= "1:00"
}

test "a day that the break makes too short says so" {
  tab = open_with_break(70, 49)
  expect studio_time(tab) == "120 of 120 min"
  enter(tab, "Break minutes", "71")
  expect headline(tab) == "The day is too short to repair a listing."
  expect tab.has_text(css(".idle"), "The break takes some of the day too.")
  enter(tab, "Available minutes", "49")
  expect not tab.has_text(css(".idle"), "The break")
}

test "the break's fields are undone and redone, and take only the minutes of a day" {
  tab = open_with_break(20, 40)
  tab.click("Undo last change")
  expect fields(tab) == ("20", "240") and steps(tab) == nonstop
  tab.press("ctrl+shift+z")
  expect fields(tab) == ("20", "40") and steps(tab) == break_at_40
  for field in ["Break minutes", "Break by minutes"] {
    for nonsense in ["1441", "-1"] { enter(tab, field, nonsense) }
  }

  expect steps(tab) == break_at_40
  reload(tab)
  expect fields(tab) == ("20", "40")
  set_break(tab, 1440, 1440)
  reload(tab)
  expect fields(tab) == ("1440", "1440") and steps(tab) == nonstop
}

test "a backup has the break" {
  tab = open_with_break(20, 40)
  backup = exported(tab, "Save a backup")
  set_break(tab, 5, 10)
  open_backup(tab, backup)
  tab.click(role(:tab, "Shoot day"))
  expect fields(tab) == ("20", "40") and steps(tab) == break_at_40
}

test "a kept list keeps its break, and marking it attaches just its shots" {
  tab = open_with_break(20, 40)
  tab.click("Keep this list")
  reload(tab)
  expect steps(tab) == break_at_40
  mark_all(tab)
  expect shots_by_name(saved_catalog(tab))
    == (
      shots_by_name(one_sofa()) + ["Small · Rust · Oak: Front", "Small · Rust · Oak: Side"]
    ).sorted()
  expect fields(tab) == ("20", "40")
}

test "the sample has no break, and its list ends at 7:50" {
  set_time_limit(120s)
  tab = open_tab("/")
  tab.click("Plan a shoot")
  expect fields(tab) == ("0", "240") and headline(tab).starts_with("21 shots ")
  expect tab.texts(css(".end-of-day time")) == ["7:50"]
}
