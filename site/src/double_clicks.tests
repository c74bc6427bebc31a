// Double clicks on Can't bring it are tested in shoot/ruling_out.tests.
import test_tabs { css, role }
import ./shop { open_listing, open_shop }

with test_tabs

test "a double click removes one option, and not the next as well" {
  tab = open_shop()
  tab.click(role(:tab, "Range"))
  tab.double_click("Remove Small")
  expect tab.value("Name of Large") == "Large" and tab.count(css(".option")) == 5
}

test "a double click marks a shot as taken, and doesn't detach it again" {
  tab = open_shop()
  open_listing(tab, "Large · Moss · Steel")
  tab.double_click("Mark as taken: Side")
  expect tab.texts(css(".pill")) == ["Accurate", "Accurate"]
}

test "a double click keeps the list, and doesn't discard it again" {
  tab = open_shop()
  tab.click(role(:tab, "Shoot day"))
  tab.double_click("Keep this list")
  expect tab.is_visible("Discard this list")
}

test "a double click opens one file chooser" {
  tab = open_shop()
  open_listing(tab, "Small · Rust · Oak")
  tab.double_click("Attach a photo: Front")
  expect tab.count(css("input[type=file]")) == 1
}
