import json
import test_tabs { BrowserTab, css, open_tab, role }
import ../rules/kept_list { KeptList }
import ../rules/promise { plan_for }
import ../shop {
  comes_to_say, drop_file, enter, give_photo, headline, import_sheet, kept_catalog, mark_all,
  open_backup, open_listing, open_shoot, other_range, pick, save_elsewhere, saved_catalog,
  shots_by_name, small_catalog, steps, totals, visits_heading,
}

with test_tabs

fn is_kept(tab: BrowserTab) -> Bool {
  tab.click(role(:tab, "Shoot day"))
  is_said = tab.has_text(css("main"), "This list is kept.")
  expect is_said == (saved_catalog(tab).kept is not none)
  is_said
}

test "printing, downloading and keeping each keep the list, as one step to undo" {
  tab = open_shoot(small_catalog())
  expect not is_kept(tab)
  tab.click(each("Print", "Download", "Keep this list"))
  expect is_kept(tab) and saved_catalog(tab) == kept_catalog()
  tab.click("Download")
  tab.click("Undo last change")
  expect not is_kept(tab) and tab.is_disabled("Undo last change")
}

test "a kept list outlasts new visits and a reload, and discarding it attaches nothing" {
  tab = open_shoot(small_catalog())
  given = steps(tab)
  tab.click("Print")
  import_sheet(tab, [visits_heading, "Large,Rust,Steel,900", "Small,Rust,Oak,20"])
  tab.reload()
  expect is_kept(tab) and steps(tab) == given
  expect headline(tab) == "3 shots would repair 3 listings with 140 visits."
  tab.click("Discard this list")
  expect not is_kept(tab) and shots_by_name(saved_catalog(tab)) == shots_by_name(small_catalog())
  expect headline(tab) == "3 shots would repair 3 listings with 1,020 visits."
  tab.click("Undo last change")
  expect is_kept(tab) and steps(tab) == given
}

fn credits(tab: BrowserTab) -> List<Text> { tab.texts(css(".credit")) }

const first_taken: List<Text> = [
  "Taken",
  "Repairs 1 listing · 120 visits",
  "Repairs 2 listings · 120 visits",
]

test "after a photo is attached, it's still the downloaded list that's marked" {
  tab = open_shoot(small_catalog())
  given = steps(tab)
  tab.click("Download")
  give_photo(tab, "Small · Rust · Oak", "Front", "d.jpg")
  expect comes_to_say(tab, "Its own shot, d.jpg")
  expect is_kept(tab) and steps(tab) == given and credits(tab) == first_taken
  expect headline(tab) == "2 shots would repair 3 listings with 240 visits."
  mark_all(tab)
  expect totals(tab)[0] == "Accurate 5 listings · 840 visits"
  open_listing(tab, "Small · Rust · Oak")
  expect tab.texts(css(".source")) == ["Its own shot, d.jpg", "Its own shot"]
  open_listing(tab, "Large · Rust · Oak")
  expect tab.texts(css(".diagnosis"))[0].starts_with("Shoppers see the wrong")
  expect tab.texts(css(".source")).all(it => it.starts_with("Borrowed from"))
  tab.click("Undo last change")
  expect is_kept(tab) and steps(tab) == given and credits(tab) == first_taken
}

fn take_shot(tab: BrowserTab, title: Str, camera: Str) {
  open_listing(tab, title)
  tab.click("Mark as taken: {camera}")
}

test "a kept list is credited with what it would repair now, and keeps a shot that doesn't help" {
  tab = open_shoot(small_catalog())
  tab.click("Keep this list")
  take_shot(tab, "Large · Rust · Oak", "Front")
  take_shot(tab, "Small · Moss · Steel", "Side")
  expect is_kept(tab)
    and credits(tab) == [
      "Counts toward a later shot's repairs",
      "Repairs 2 listings · 230 visits",
      "No longer helps to repair a listing",
    ]
  expect headline(tab) == "3 shots would repair 2 listings with 230 visits."
  expect tab.texts(css(".meters strong")) == ["72% → 95%", "70 of 75 min"]
  tab.click("Map of repairs")
  expect tab.count(css(".cell[data-verdict=repaired]")) == 2
  expect tab.count("Large · Rust · Oak: Repaired, 110 visits") == 1
  tab.click("Shoot list")
  mark_all(tab)
  expect tab.is_visible("Attached 3 shots.") and not is_kept(tab)
  expect totals(tab)[0] == "Accurate 6 listings · 950 visits"
}

test "a list whose shots have all been attached stays kept until it's marked" {
  tab = open_shoot(small_catalog())
  tab.click("Keep this list")
  take_shot(tab, "Small · Rust · Oak", "Front")
  take_shot(tab, "Small · Rust · Oak", "Side")
  take_shot(tab, "Large · Moss · Steel", "Side")
  expect is_kept(tab) and credits(tab) == ["Taken", "Taken", "Taken"]
  expect headline(tab) == "Every shot on this list has been taken."
  before = saved_catalog(tab)
  mark_all(tab)
  expect not is_kept(tab) and saved_catalog(tab).nodes == before.nodes
  expect headline(tab) == "2 shots would repair 3 listings with 160 visits."
}

test "a shot is taken for as long as it's attached, in print and in the download too" {
  tab = open_shoot(kept_catalog())
  given = steps(tab)
  take_shot(tab, "Small · Rust · Oak", "Front")
  expect is_kept(tab)
  tab.set_printing(true)
  expect steps(tab) == given and credits(tab) == first_taken
  tab.set_printing(false)
  tab.click("Download")
  rows = tab.downloads()[0].text().lines()
  expect rows[0].ends_with(",Visits repaired,Taken")
    and rows[3..=6] == [
      "0:25,5,Set the lights: Daylight,,,,",
      "0:30,10,Shoot: Front,Small · Rust · Oak,0,0,Yes",
      "0:40,5,Set the lights: Softbox,,,,",
      "0:45,5,Shoot: Side,Small · Rust · Oak,1,120,",
    ]
  open_listing(tab, "Small · Rust · Oak")
  tab.click("Detach shot: Front")
  expect is_kept(tab) and credits(tab)[0] == "Counts toward a later shot's repairs"
}

// Each of these would change a proposal.
type Edit =
  | import_visits
  | add_listing
  | take_listed_shot
  | take_other_shot
  | detach_shot
  | change_reveals
  | add_view
  | remove_view
  | slow_view
  | lengthen_day
  | rule_out
  | remove_listing

fn make_edit(tab: BrowserTab, wanted: Edit) {
  (place, control) = match wanted {
    :import_visits => return import_sheet(tab, [visits_heading, "Large,Rust,Steel,900"])
    :add_listing => return import_sheet(tab, [visits_heading, "Large,Teal,Oak,900"])
    :lengthen_day => return enter(tab, "Available minutes", "600")
    :slow_view => {
      tab.click(role(:tab, "Camera views"))
      return enter(tab, "Minutes a shot for Side", "40")
    }
    :take_listed_shot => ("Small · Rust · Oak", "Mark as taken: Side")
    :take_other_shot => ("Small · Moss · Steel", "Mark as taken: Side")
    :detach_shot => ("Small · Moss · Oak", "Detach shot: Side")
    :rule_out => ("Large · Moss · Steel", "Can be brought to the studio")
    :remove_listing => ("Small · Rust · Oak", "Remove listing")
    :change_reveals => ("Camera views", "Side reveals legs")
    :add_view => ("Camera views", "Add a view")
    :remove_view => ("Camera views", "Remove Front")
  }

  if place == "Camera views" { tab.click(role(:tab, place)) } else { open_listing(tab, place) }
  tab.click(control)
}

// The shots in a downloaded list, as `shots_by_name` gives them.
fn shots_asked_for(download: Str) -> List<Text> {
  download.lines().filter_map(line => {
    cells = line.split(',').list()
    "{cells[3]}: {try cells[2].strip_prefix("Shoot: ")}"
  })
}

test "whatever is edited once the crew has the list, it stays, and just its shots are marked" {
  set_time_limit(120s)
  tab = open_shoot(small_catalog())
  given = steps(tab)
  tab.click("Download")
  asked = shots_asked_for(tab.downloads()[0].text())
  make_edit(tab, Edit.all[each(0..Edit.all.size)])
  tab.click(role(:tab, "Shoot day"))
  expect steps(tab) == given

  before = shots_by_name(saved_catalog(tab))
  mark_all(tab)
  expect shots_by_name(saved_catalog(tab)) == Set.of(before + asked).keys().sorted()
}

// Expects the last change to have been refused, and to have left the range as it was.
fn expect_refusal(tab: BrowserTab) {
  expect tab.has_text(css(".toast"), "Discard it first")
  expect saved_catalog(tab) == kept_catalog() and tab.is_disabled("Undo last change")
}

test "the studio's minutes can't change while a list is kept" {
  set_time_limit(120s)
  tab = open_shoot(kept_catalog())
  (field, minutes) = each(
    ("Available minutes", "45"),
    ("Available minutes", "600"),
    ("Length of the day", "600"),
    ("Setup minutes", "9"),
    ("Furniture move minutes", "14"),
    ("Lighting change minutes", "4"),
    ("Break minutes", "5"),
    ("Break by minutes", "30"),
  )
  was = tab.value(field)
  enter(tab, field, minutes)
  expect_refusal(tab)
  expect tab.value(field) == was
}

test "a view on a kept list can't be given other minutes or lights, or be removed" {
  tab = open_shoot(kept_catalog())
  tab.click(role(:tab, "Camera views"))
  match each("minutes", "lights", "removal") {
    "minutes" => enter(tab, "Minutes a shot for Side", "6")
    "lights" => tab.type("Lighting for Side", "Daylight")
    else => tab.click("Remove Side")
  }

  expect_refusal(tab)
  expect tab.value("Minutes a shot for Side") == "5" and tab.value("Lighting for Side") == "softbox"
}

test "a sofa on a kept list can't be ruled out, or removed by any route" {
  set_time_limit(120s)
  tab = open_shoot(kept_catalog())
  match each("list", "switch", "listing", "legs", "group") {
    "list" => tab.click("Can't bring Large · Moss · Steel")
    "switch" => {
      make_edit(tab, :rule_out)
      expect tab.is_checked("Can be brought to the studio")
    }
    "listing" => make_edit(tab, :remove_listing)
    "legs" => {
      tab.click(role(:tab, "Range"))
      tab.click("Remove Steel")
    }
    else => {
      tab.click(role(:tab, "Outline"))
      tab.click(css(".line .name", text: "Small"))
      tab.click("Remove group")
    }
  }

  expect_refusal(tab)
}

test "other changes are allowed, and a kept list follows a renaming" {
  tab = open_shoot(small_catalog())
  given = steps(tab)
  tab.click("Keep this list")
  open_listing(tab, "Large · Rust · Steel")
  tab.click("Can be brought to the studio")
  tab.click("Nest by…")
  tab.click("Nest")
  expect tab.is_visible("Nested the listings again.")
  tab.click(role(:tab, "Range"))
  enter(tab, "Name of Rust", "Ember")
  expect is_kept(tab) and tab.is_visible("1 sofa can't be brought in")
  expect steps(tab) == given.map(it => it.replace("Rust", "Ember"))
  tab.click("Download")
  expect tab.downloads()[0].text().lines()[2] == "0:10,15,Carry in Small · Ember · Oak,,,"
}

test "a view that isn't on the kept list can be changed and removed" {
  tab = open_shoot(kept_catalog())
  make_edit(tab, :add_view)
  enter(tab, "Minutes a shot for View 3", "7")
  expect saved_catalog(tab).cameras[2].minutes == 7
  tab.click("Remove View 3")
  expect is_kept(tab) and saved_catalog(tab).cameras.size == 2
}

test "a kept list goes and comes with its range" {
  tab = open_shoot(small_catalog())
  given = steps(tab)
  tab.click("Keep this list")
  pick(tab, "Save a backup")
  backup = tab.downloads()[0].text()
  pick(tab, "Load the sample")
  tab.click(role(:button, "Replace"))
  expect not is_kept(tab)
  open_backup(tab, backup)
  expect is_kept(tab) and steps(tab) == given

  open_backup(tab, backup.replace("75", "60"))
  expect tab.has_text(css("dialog .alert"), "That isn't a backup from this page.")
  older = json.encode(small_catalog())
  expect not older.contains("kept")
  drop_file(tab, older)
  expect not is_kept(tab) and saved_catalog(tab) == small_catalog()
}

// The page wrote this, of the shop with its list kept, before it had breaks.
const before_breaks: Str = embed "../backups/before_breaks.json"

test "a backup from before there were breaks has none, and its kept list is as it was" {
  tab = open_shoot(other_range())
  open_backup(tab, before_breaks)
  expect is_kept(tab) and saved_catalog(tab) == kept_catalog()
  expect (tab.value("Break minutes"), tab.value("Break by minutes")) == ("0", "240")
  expect tab.texts(css(".step time"))
    == ["0:00", "0:10", "0:25", "0:30", "0:40", "0:45", "0:50", "1:05"]
}

test "nothing is marked if another tab keeps or ends a list while the question is open" {
  was_kept = each(false, true)
  first = open_shoot(if was_kept { kept_catalog() } else { small_catalog() })
  first.click("Mark all as taken")
  second = open_tab("/")
  second.click(role(:tab, "Shoot day"))
  if was_kept { second.click("Discard this list") }
  import_sheet(second, [visits_heading, "Large,Rust,Steel,900"])
  if not was_kept { second.click("Keep this list") }
  latest = saved_catalog(second)
  first.click("Mark as taken")
  expect first.has_text(css(".toast"), "nothing was attached") and saved_catalog(first) == latest
}

test "a tab that's out of date neither hands out its list nor discards a newer one" {
  (shown, command) = each((small_catalog(), "Download"), (kept_catalog(), "Discard this list"))
  tab = open_shoot(shown)
  var latest = other_range()
  latest.studio.available = 35
  latest.kept = KeptList(plan_for(latest).day)
  save_elsewhere(tab, latest, is_heard: false)
  tab.click(command)
  expect tab.has_text(css(".toast"), "Check the list") and tab.downloads().is_empty()
  expect saved_catalog(tab) == latest
}
