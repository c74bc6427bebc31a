import test_tabs { BrowserTab, css, role }
import ../rules/sample { sample_catalog }
import ../shop { open_listing, open_shop, open_with, totals }

with test_tabs

fn remove_option(tab: BrowserTab, name: Str) {
  tab.click(role(:tab, "Range"))
  tab.click("Remove {name}")
}

test "removing a fabric tells of its shots, and of the listings that borrowed them" {
  tab = open_with(sample_catalog())
  remove_option(tab, "Moss velvet")
  expect tab.is_visible(
    "Removed Moss velvet and its 12 listings. 11 shots went too, and 147 other listings are no longer accurate."
  )
  tab.click("Undo")
  expect totals(tab)[0].starts_with("Accurate 159 listings")
}

test "a size, a group and a listing each tell of the shots that go with them" {
  set_time_limit(120s)
  tab = open_shop()
  open_listing(tab, "Small · Moss · Oak")
  removed = each("Small and its 4 listings", "Moss and its 2 listings", "Small · Moss · Oak")
  match removed {
    "Small and its 4 listings" => remove_option(tab, "Small")
    "Moss and its 2 listings" => {
      tab.click(css(".crumbs button", text: "Moss"))
      tab.click("Remove group")
    }
    else => tab.click("Remove listing")
  }

  expect tab.is_visible(
    "Removed {removed}. 2 shots went too, and 1 other listing is no longer accurate."
  )
}

test "a shot that no accurate listing borrowed is told of too" {
  tab = open_shop()
  open_listing(tab, "Large · Moss · Oak")
  tab.click("Remove listing")
  expect tab.is_visible(
    "Removed Large · Moss · Oak. 1 shot went too, and no other listing lost its accuracy."
  )
}

test "if no shots go, only the listings are told of" {
  tab = open_shop()
  remove_option(tab, "Rust")
  expect tab.is_visible("Removed Rust and its 4 listings.")
}
