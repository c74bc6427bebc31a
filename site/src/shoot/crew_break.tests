import test_tabs { BrowserTab, css }
import ../rules/catalog { Catalog }
import ../rules/timetable { Minutes, Studio }
import ../shop { headline, open_shoot, small_catalog, steps }

with test_tabs

// The shop with two hours, and only Small Rust Oak to hand. With no break, its list ends at 0:50.
fn one_sofa() -> Catalog {
  var catalog = small_catalog()
  catalog.studio.available = 120
  catalog.change_listings(it => it.is_available = it.visits == 120)
  catalog
}

fn open_with_break(break_minutes: Minutes, break_by: Minutes) -> BrowserTab {
  catalog = one_sofa()
  open_shoot(Catalog { ..catalog, studio: Studio { ..catalog.studio, break_minutes, break_by } })
}

fn studio_time(tab: BrowserTab) -> Text { tab.texts(css(".timeline strong"))[0] }

fn legend(tab: BrowserTab) -> List<Text> { tab.texts(css(".timeline li")) }

const nonstop: List<Text> = [
  "0:00 Set up the studio",
  "0:10 Carry in Small · Rust · Oak",
  "0:25 Set the lights: Daylight",
  "0:30 Shoot: Front",
  "0:40 Set the lights: Softbox",
  "0:45 Shoot: Side",
]

const work: List<Text> = [
  "Setup, 10 min",
  "1 furniture move, 15 min",
  "2 lighting changes, 10 min",
  "2 shots, 15 min",
]

const break_at_40: List<Text> =
  nonstop[..4].list() + ["0:40 Take a break", "1:00 Set the lights: Softbox", "1:05 Shoot: Side"]

test "the break is on the screen, in print and in the download, and wins nothing" {
  tab = open_with_break(20, 40)
  expect steps(tab) == break_at_40
  expect studio_time(tab) == "70 of 120 min" and legend(tab) == work + ["Break, 20 min"]
  expect headline(tab) == "2 shots would repair 1 listing with 120 visits."
  expect tab.has_text(css(".end-of-day"), "Finished, with 50 min to spare")
  tab.click("Download")
  expect tab.downloads()[0].text().lines()[4..] == [
    "0:30,10,Shoot: Front,Small · Rust · Oak,0,0",
    "0:40,20,Take a break,,,",
    "1:00,5,Set the lights: Softbox,,,",
    "1:05,5,Shoot: Side,Small · Rust · Oak,1,120",
  ]
  tab.set_printing(true)
  expect steps(tab) == break_at_40 and tab.is_visible("Take a break")
}

test "the break has its share of the bar" {
  tab = open_with_break(20, 40)
  whole = tab.bounding_box(css(".timeline .track"))
  part = tab.bounding_box(css(".track [data-activity=rest]"))
  expect ((part.x - whole.x) / whole.width * 120.0).round() == 40.0
  expect (part.width / whole.width * 120.0).round() == 20.0
}

test "a break before a shot leaves the sofa and the lights in place" {
  tab = open_with_break(20, 39)
  expect steps(tab)[..3] == nonstop[..3]
  expect steps(tab)[3..] == [
    "0:30 Take a break",
    "0:50 Shoot: Front",
    "1:00 Set the lights: Softbox",
    "1:05 Shoot: Side",
  ]
  expect legend(tab) == work + ["Break, 20 min"]
  expect steps(open_with_break(20, 49))
    == nonstop[..5].list() + ["0:45 Take a break", "1:05 Shoot: Side"]
}

test "a list that's finished in time has no break, and nor has one whose break is 0" {
  (break_minutes, break_by) = each((20, 50), (0, 40), (0, 0))
  tab = open_with_break(break_minutes, break_by)
  expect steps(tab) == nonstop and studio_time(tab) == "50 of 120 min" and legend(tab) == work
}

test "the setup comes first, however early the break is due" {
  tab = open_with_break(20, 0)
  expect steps(tab)[..3]
    == ["0:00 Set up the studio", "0:10 Take a break", "0:30 Carry in Small · Rust · Oak"]
  expect tab.texts(css(".end-of-day time")) == ["1:10"]
}
