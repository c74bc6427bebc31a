import test_tabs { BrowserTab, css, role, wait }
import ../rules/sample { sample_catalog }
import ../shop {
  enter, headline, open_shoot, other_range, remove_sofa, ruled_out, save_elsewhere, saved_catalog,
  small_catalog,
}

with test_tabs

test "a double click rules out one sofa, and one Undo brings it back" {
  tab = open_shoot(small_catalog())
  tab.double_click("Can't bring Small · Rust · Oak")
  expect ruled_out(saved_catalog(tab)) == ["Small · Rust · Oak"]
  expect tab.is_visible("1 sofa can't be brought in")
  expect headline(tab) == "3 shots would repair 3 listings with 230 visits."
  tab.click("Undo last change")
  expect saved_catalog(tab) == small_catalog()
}

test "two separate clicks rule out two sofas" {
  tab = open_shoot(small_catalog())
  tab.click("Can't bring Small · Rust · Oak")
  wait(1s)
  tab.click("Can't bring Large · Rust · Oak")
  expect ruled_out(saved_catalog(tab)) == ["Large · Rust · Oak", "Small · Rust · Oak"]
  expect headline(tab) == "3 shots would repair 3 listings with 150 visits."
}

test "a sofa can be ruled out and brought back from the keyboard" {
  tab = open_shoot(small_catalog())
  tab.press_in("Can't bring Small · Rust · Oak", "enter")
  expect tab.is_visible("Planned again without Small · Rust · Oak.")
  expect headline(tab) == "3 shots would repair 3 listings with 230 visits."
  tab.press("ctrl+z")
  expect headline(tab) == "3 shots would repair 3 listings with 240 visits."
  expect tab.is_disabled("Undo last change")
}

test "minutes that make no sense are dropped, and the chosen sofa is still ruled out" {
  tab = open_shoot(small_catalog())
  tab.type("Available minutes", "soon")
  tab.click("Can't bring Small · Rust · Oak")
  expect tab.value("Available minutes") == "75" and saved_catalog(tab).studio.available == 75
  expect ruled_out(saved_catalog(tab)) == ["Small · Rust · Oak"]
}

// The sofas that the list sends for.
fn carried_in(tab: BrowserTab) -> List<Text> {
  tab.texts(css("[data-activity=move] .task")).map(it => it.replace("Carry in ", ""))
}

test "whichever sofa on the list is double-clicked, just that one is ruled out" {
  set_time_limit(120s)
  tab = open_shoot(sample_catalog())
  (sofas, already) = (carried_in(tab), ruled_out(sample_catalog()))
  expect sofas.size == 13 and already.size == 9
  for sofa in sofas {
    tab.double_click("Can't bring {sofa}")
    expect ruled_out(saved_catalog(tab)) == (already + [sofa]).sorted()
    tab.click("Undo last change")
    expect saved_catalog(tab) == sample_catalog()
    wait(10s)  // A toast could cover the next button.
  }
}

fn press(tab: BrowserTab, target: Str, how: Str) {
  if how == "tap" { tab.tap(target) } else { tab.click(target) }
}

test "minutes that are still being typed take effect, and the chosen sofa is ruled out" {
  tab = open_shoot(small_catalog())
  tab.type("Available minutes", "50")
  press(tab, "Can't bring Small · Rust · Oak", each("click", "tap"))
  expect ruled_out(saved_catalog(tab)) == ["Small · Rust · Oak"]
  tab.reload()
  tab.click(role(:tab, "Shoot day"))
  expect tab.value("Available minutes") == "50" and tab.is_visible("1 sofa can't be brought in")
  expect headline(tab) == "1 shot would repair 2 listings with 120 visits."
}

test "on the sample too, a sofa that's ruled out after typing leaves the list" {
  sofa = "Chaise end · Teal velvet · Oak taper"
  tab = open_shoot(sample_catalog())
  tab.type("Available minutes", "240")
  tab.click("Can't bring {sofa}")
  expect ruled_out(saved_catalog(tab)) == (ruled_out(sample_catalog()) + [sofa]).sorted()
  expect not carried_in(tab).has(sofa)
  expect headline(tab) == "9 shots would repair 22 listings with 12,048 visits."
}

test "Download keeps the list for the minutes that are still being typed" {
  tab = open_shoot(small_catalog())
  tab.type("Available minutes", "50")
  tab.click("Download")
  expect saved_catalog(tab).kept?.studio.available == 50
  expect tab.downloads()[0].text().lines().filter(it => it.contains("Shoot: "))
    == ["0:30,5,Shoot: Side,Large · Moss · Steel,2,120"]
}

// Each of these changes the shop's list, and the last leaves none.
const typings: List<(Text, Text)> = [
  ("Available", "480"),
  ("Setup", "35"),
  ("Furniture move", "0"),
  ("Lighting change", "20"),
  ("Break by", "20"),
  ("Available", "10"),
]

test "whatever is being typed, a press does just what it would after Enter" {
  set_time_limit(120s)
  var catalog = small_catalog()
  catalog.studio.break_minutes = 30
  (field, minutes) = typings[each(0..typings.size)]
  tab = open_shoot(catalog)
  sofas = carried_in(tab)
  enter(tab, "{field} minutes", minutes)
  entered = saved_catalog(tab)
  expect sofas.size == 2 and carried_in(tab) != sofas
  for sofa in sofas {
    for how in ["click", "tap"] {
      tab.click("Undo last change")
      tab.type("{field} minutes", minutes)
      press(tab, "Can't bring {sofa}", how)
      expect ruled_out(saved_catalog(tab)) == [sofa]
      tab.click("Undo")
      expect saved_catalog(tab) == entered
    }
  }
}

test "while a break is being typed, whichever sofa is clicked is the one that's ruled out" {
  set_time_limit(120s)
  tab = open_shoot(sample_catalog())
  tab.resize(1280, 600)
  (sofas, already) = (carried_in(tab), ruled_out(sample_catalog()))
  expect sofas.size == 13
  for sofa in sofas {
    tab.type("Break minutes", "30")
    tab.click("Can't bring {sofa}")
    expect ruled_out(saved_catalog(tab)) == (already + [sofa]).sorted()
    expect saved_catalog(tab).studio.break_minutes == 30
    tab.click("Undo")
    tab.click("Undo last change")
  }
}

type Meanwhile = other_day | other_range | no_listing

test "whatever another window does during the press, no other sofa is ruled out" {
  set_time_limit(120s)
  (meanwhile, is_heard) = (Meanwhile.all[each(0..Meanwhile.all.size)], each(true, false))
  var catalog = small_catalog()
  tab = open_shoot(catalog)
  match meanwhile {
    :other_day => catalog.studio.available = 50
    :other_range => catalog = other_range()
    :no_listing => remove_sofa(edit catalog, "Small · Rust · Oak")
  }

  tab.hover("Can't bring Small · Rust · Oak")
  tab.pointer_down()
  save_elsewhere(tab, catalog, is_heard: is_heard)
  tab.pointer_up()
  if meanwhile == :other_day and not is_heard {
    expect ruled_out(saved_catalog(tab)) == ["Small · Rust · Oak"]
  } else {
    expect saved_catalog(tab) == catalog
    expect is_heard or tab.has_text(css(".toast"), "The range changed in the meantime.")
  }
}
