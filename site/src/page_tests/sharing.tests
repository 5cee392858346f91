import test_tabs { open_tab }
import ./helpers { light_with_one_repair }

with test_tabs

test "sharing copies a link to the house, without its words" {
  tab = open_tab("/")
  light_with_one_repair(tab)
  tab.click("Share")
  copied = tab.copied() else ""
  expect copied.starts_with("I lit Rose Cottage with 1 repair and no hints. Can you? http")
  expect copied.ends_with("/?house=1") and not copied.contains("POET")
}
