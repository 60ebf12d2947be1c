// How a page test gives the page a tour, and reads back the one that it saved.
import json
import test_tabs { BrowserTab, css, open_tab }
import ./rules/tour { Tour }

// A tab at that address, with this tour in place of the example.
pub fn open_tour(tour: Tour, address: Str = "/") -> BrowserTab {
  tab = open_tab(address)
  store_tour(tab, tour)
  tab
}

// The page hears of it as it would of another tab's change.
pub fn store_tour(tab: BrowserTab, tour: Tour) { store_text(tab, json.encode(tour)) }

// Puts any text, or nothing, where the tour is kept.
pub fn store_text(tab: BrowserTab, text: Str?, is_heard: Bool = true) {
  tab.store(:local, "tour", text, is_heard: is_heard)
}

pub fn saved_text(tab: BrowserTab) -> Text? { tab.stored(:local, "tour") }

pub fn saved_tour(tab: BrowserTab) -> Tour { json.decode<Tour>(saved_text(tab) else "") }

pub fn open_file(tab: BrowserTab, text: Str) {
  tab.click("File")
  tab.click("Open a file…")
  tab.add_file("tour.json", "application/json", text.bytes)
  tab.drop_files(css(".drop-zone"), ["tour.json"])
}
