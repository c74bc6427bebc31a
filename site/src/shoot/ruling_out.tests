import test_tabs { BrowserTab, css, role, wait }
import ../rules/sample { sample_catalog }
import ../shop { headline, open_shoot, ruled_out, saved_catalog, small_catalog }

with test_tabs

test "a double click rules out one sofa, and one Undo brings it back" {
  tab = open_shoot(small_catalog())
  tab.double_click("Can't bring Small · Rust · Oak")
  expect ruled_out(saved_catalog(tab)) == ["Small · Rust · Oak"]
  expect headline(tab) == "3 shots would repair 3 listings with 230 visits."
  tab.click("Undo last change")
  expect saved_catalog(tab) == small_catalog()
}

test "two separate clicks rule out two sofas" {
  tab = open_shoot(small_catalog())
  tab.click("Can't bring Small · Rust · Oak")
  wait(1s)
  tab.click("Can't bring Large · Rust · Oak")
  expect ruled_out(saved_catalog(tab)) == ["Large · Rust · Oak", "Small · Rust · Oak"]
  expect headline(tab) == "3 shots would repair 3 listings with 150 visits."
}

// The sofas that the list sends for.
fn carried_in(tab: BrowserTab) -> List<Text> {
  tab.texts(css("[data-activity=move] .task")).map(it => it.replace("Carry in ", ""))
}

test "whichever sofa on the list is double-clicked, just that one is ruled out" {
  set_time_limit(120s)
  tab = open_shoot(sample_catalog())
  (sofas, already) = (carried_in(tab), ruled_out(sample_catalog()))
  expect sofas.size == 13 and already.size == 9
  for sofa in sofas {
    tab.double_click("Can't bring {sofa}")
    expect ruled_out(saved_catalog(tab)) == (already + [sofa]).sorted()
    tab.click("Undo last change")
    expect saved_catalog(tab) == sample_catalog()
    wait(10s)  // A toast could cover the next button.
  }
}

fn press(tab: BrowserTab, target: Str, how: Str) {
  if how == "tap" { tab.tap(target) } else { tab.click(target) }
}

test "minutes that are still being typed take effect, and the chosen sofa is ruled out" {
  tab = open_shoot(small_catalog())
  tab.type("Available minutes", "50")
  press(tab, "Can't bring Small · Rust · Oak", each("click", "tap"))
  expect ruled_out(saved_catalog(tab)) == ["Small · Rust · Oak"]
  tab.reload()
  tab.click(role(:tab, "Shoot day"))
  expect tab.value("Available minutes") == "50" and tab.is_visible("1 sofa can't be brought in")
  expect headline(tab) == "1 shot would repair 2 listings with 120 visits."
}

test "on the sample too, a sofa that's ruled out after typing leaves the list" {
  sofa = "Chaise end · Teal velvet · Oak taper"
  tab = open_shoot(sample_catalog())
  tab.type("Available minutes", "240")
  tab.click("Can't bring {sofa}")
  expect ruled_out(saved_catalog(tab)) == (ruled_out(sample_catalog()) + [sofa]).sorted()
  expect not carried_in(tab).has(sofa)
  expect headline(tab) == "9 shots would repair 22 listings with 12,048 visits."
}

test "Download keeps the list for the minutes that are still being typed" {
  tab = open_shoot(small_catalog())
  tab.type("Available minutes", "50")
  tab.click("Download")
  expect saved_catalog(tab).kept?.studio.available == 50
  expect tab.downloads()[0].text().lines().filter(it => it.contains("Shoot: "))
    == ["0:30,5,Shoot: Side,Large · Moss · Steel,2,120"]
}
