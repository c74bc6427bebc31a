import test_tabs { wait }
import ../shop { headline, open_shoot, ruled_out, saved_catalog, small_catalog }

with test_tabs

test "a double click rules out one sofa, and one Undo brings it back" {
  tab = open_shoot(small_catalog())
  tab.double_click("Can't bring Small · Rust · Oak")
  expect ruled_out(saved_catalog(tab)) == ["Small · Rust · Oak"]
  expect headline(tab) == "3 shots would repair 3 listings with 230 visits."
  tab.click("Undo last change")
  expect saved_catalog(tab) == small_catalog()
}

test "two separate clicks rule out two sofas" {
  tab = open_shoot(small_catalog())
  tab.click("Can't bring Small · Rust · Oak")
  wait(1s)
  tab.click("Can't bring Large · Rust · Oak")
  expect ruled_out(saved_catalog(tab)) == ["Large · Rust · Oak", "Small · Rust · Oak"]
  expect headline(tab) == "3 shots would repair 3 listings with 150 visits."
}
