import test_tabs { css, open_tab }

with test_tabs

test "the rules open and close" {
  tab = open_tab("/")
  tab.click("How to play")
  for words in ["the repair is refunded", "a hint's next step", "gold", "silver"] {
    expect tab.has_text(css("dialog"), words)
  }

  tab.click("Close")
  expect tab.count(css("dialog")) == 0
}
