// Saves for the page tests to begin from.
import json
import test_tabs { BrowserTab }
import ../progress { Progress, Visit }
import ../street { HouseNumber }

// The page takes it for another tab's write, and misses it unless `is_heard`, as a frozen tab
// would.
pub fn store_text(tab: BrowserTab, save: Str, is_heard: Bool = true) {
  tab.store(:local, "progress", save, is_heard: is_heard)
}

// Stores a save in today's form.
pub fn store_visits(
  tab: BrowserTab,
  visits: [(Int, Visit)],
  last_house: HouseNumber = 1,
  is_heard: Bool = true,
) {
  progress = Progress { last_house, visits: Map.of(visits, it => copy it) }
  store_text(tab, json.encode(progress), is_heard: is_heard)
}

pub fn stored_progress(tab: BrowserTab) -> Progress {
  json.decode<Progress>(tab.stored(:local, "progress") else panic("something has been saved"))
}

// The rest stand for what old versions wrote, so they must stay in those versions' forms.

// A visit had no `hints` or `is_removed`. House 1 has its star, and bare walls.
pub const save_from_before_hints: Str = `{"last_house":1,"visits":[[1,{"walls":[],"best":{"words":["PLOT","POT","TOP","TOPS","STOPS"],"repairs":0,"has_star":true}}]]}`

// A visit had no `is_removed`. Each of these houses has had one hint, and no move.
pub fn save_from_before_remove(numbers: [Int]) -> Text {
  visits = numbers.map(number => "[{number}," + `{"walls":[],"best":null,"hints":1}]`).join(",")
  `{"last_house":1,"visits":[` + visits + `]}`
}
