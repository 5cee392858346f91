import test_tabs { BoundingBox, BrowserTab, css, open_blank_tab }

// Buttons are larger where there's a touch screen.
pub fn open_on_phone(house: Int, width: Int, height: Int = 640) -> BrowserTab {
  tab = open_blank_tab()
  tab.add_touch_screen()
  tab.resize(width, height)
  tab.visit("/?house={house}")
  tab
}

pub fn spell(tab: BrowserTab, word: Str) {
  for letter in word.chars { tab.press("{letter}") }
}

pub fn spell_on_tray(tab: BrowserTab, word: Str) {
  for letter in word.chars { tab.tap("{letter}") }
}

pub fn pick(tab: BrowserTab, room: Int, peg: Int) { tab.click(css("#peg-{room}-{peg}")) }

pub fn repair(tab: BrowserTab, room: Int, peg: Int, letter: Str) {
  pick(tab, room, peg)
  tab.press(letter)
}

// This is for house 1, and misses its star.
pub fn light_with_one_repair(tab: BrowserTab) {
  spell(tab, "poet")
  repair(tab, 2, 1, "o")
}

pub fn selected(tab: BrowserTab) -> Text? {
  tab.attribute(css(".peg[aria-pressed=true]"), "aria-label")
}

// The five walls as their pegs' labels give them, with "_" for a bare peg.
pub fn walls(tab: BrowserTab) -> Text { List.filled_by(5, room => wall(tab, room)).join(" ") }

fn wall(tab: BrowserTab, room: Int) -> Text {
  var text = ""
  for peg in 0..tab.count(css("[id^=peg-{room}-]")) {
    label = tab.attribute(css("#peg-{room}-{peg}"), "aria-label") else panic("it has a label")
    shown = label.cut_text(": ").1 else panic("a label has a colon")
    text.add(if shown == "bare" { "_" } else { shown[..1] })
  }

  text
}

pub fn lit_rooms(tab: BrowserTab) -> List<Text> { tab.texts(css(".room.lit h2")) }

pub fn message(tab: BrowserTab) -> Text { tab.texts(css(".advice")).join("") }

// Presses the bulb, and returns what it says.
pub fn ask(tab: BrowserTab) -> Text {
  tab.click("Hint")
  message(tab)
}

pub fn hint_count(tab: BrowserTab) -> Text? { tab.texts(css(".bulb .hints")).first() }

pub data Roof { number: Int, name: Text }

// Which house is open.
pub fn roof(tab: BrowserTab) -> Roof {
  [address, name] = tab.texts(css(".roof text")) else panic("the roof has two lines")
  number = address.strip_prefix("No. ")?.to_int() else panic("the roof has the number")
  Roof { number, name }
}

// A house's button in Houses.
pub fn plot(number: Int) -> Text { css("#house-{number}") }

pub fn go_to_house(tab: BrowserTab, number: Int) {
  for target in ["Houses", plot(number)] { tab.click(target) }
}

// The numbers after the first twelve, with Houses open. Just those have Remove.
pub fn far_houses(tab: BrowserTab) -> List<Text> {
  numbers = tab.texts(css(".plot text"))
  expect numbers[..12] == List.filled_by(12, index => "{index + 1}")
  expect tab.count(css("button", text: "Remove")) == numbers.size - 12
  for number in numbers[12..] { expect tab.is_visible("Remove No. {number}") }
  numbers[12..]
}

// Opens Houses, and reads its `far_houses`.
pub fn look_at_lane(tab: BrowserTab) -> List<Text> {
  tab.click("Houses")
  numbers = far_houses(tab)
  tab.click("Close")
  numbers
}

// Opens Houses, and reads each star and each count of hints.
pub fn lane_awards(tab: BrowserTab) -> List<Text> {
  tab.click("Houses")
  awards = tab.texts(css(".plot .star, .plot .hints"))
  tab.click("Close")
  awards
}

pub type Panel = tray | tray_with_done | celebration

// What the workbench shows under its advice.
pub fn panel(tab: BrowserTab) -> Panel {
  (has_tray, has_done) = (tab.count(css(".tray")) > 0, tab.is_visible("Done"))
  expect tab.is_visible("Next house") != has_tray and (has_tray or not has_done)
  if not has_tray { :celebration } else if has_done { :tray_with_done } else { :tray }
}

pub fn celebrated_star(tab: BrowserTab) -> Text? {
  tab.texts(css(".celebration .star-label")).first()
}

pub fn shared_text(tab: BrowserTab) -> Text {
  tab.click("Share")
  tab.copied() else panic("Share copies a text")
}

pub fn refund_notice(tab: BrowserTab) -> Text? { tab.texts(css(".refunds p")).first() }

// It also checks that the hammers agree with the words beside them.
pub fn repairs_left(tab: BrowserTab) -> Int {
  left = tab.count(css(".hammer:not(.spent)"))
  expect tab.texts(css(".repairs"))[0].starts_with("{left} of {tab.count(css(".hammer"))} repair")
  left
}

pub fn is_within(inner: BoundingBox, outer: BoundingBox) -> Bool {
  outer.x <= inner.x
    and inner.x + inner.width <= outer.x + outer.width
    and outer.y <= inner.y
    and inner.y + inner.height <= outer.y + outer.height
}
