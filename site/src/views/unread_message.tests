import test_tabs { BrowserTab, css, open_blank_tab, open_tab }
import ../saved_tours { store_text }

with test_tabs

const cut_off = `{"name":"Land hearings","interpreters":[`

fn opened_on(saved: Str) -> BrowserTab {
  tab = open_blank_tab()
  store_text(tab, saved)
  tab.visit("/")
  tab
}

fn rename(tab: BrowserTab, name: Str) {
  tab.click("File")
  tab.click("Rename the tour…")
  tab.type("Name of the tour", name)
  tab.click("Rename")
}

fn download(tab: BrowserTab) -> Text? {
  before = tab.downloads().size
  tab.click("Download it")
  tab.downloads().get(before)?.text()
}

fn discard(tab: BrowserTab) {
  tab.click("Discard it")
  tab.click("Discard")
}

fn expect_gone_for_good(tab: BrowserTab, name: Str) {
  for _ in 0..2 {
    expect tab.count(css(".unread")) == 0 and tab.texts(css("h1")) == [name]
    tab.reload()
  }
}

test "a tour that can't be read is offered through changes and reloads, until it's discarded" {
  tab = opened_on(cut_off)
  expect tab.texts(css("h1")) == ["Water Services Bill hearings"] and download(tab) == cut_off
  rename(tab, "Second try")
  expect download(tab) == cut_off
  tab.reload()
  expect tab.texts(css(".unread p"))
    == ["A tour that was saved in this browser can't be read. It's kept until you discard it."]

  tab.click("Discard it")
  tab.click("Cancel")
  expect download(tab) == cut_off
  discard(tab)
  expect_gone_for_good(tab, "Second try")
}

test "one that's discarded before any change doesn't come back at the first" {
  tab = opened_on(cut_off)
  discard(tab)
  if each(true, false) { expect_gone_for_good(tab, "Water Services Bill hearings") }
  rename(tab, "Second try")
  expect_gone_for_good(tab, "Second try")
}

test "the download is the saved text, whatever that is" {
  saved = each("", " \r\n\t", "\u{feff}Tshivenḓa \"🙂\"\n", "null")
  tab = opened_on(saved)
  rename(tab, "Second try")
  tab.reload()
  expect download(tab) == saved
}

test "the message is on every screen, and never on paper" {
  set_time_limit(120s)
  tab = opened_on(cut_off)
  tab.resize(360, 740)
  for address in ["/", "/hearings/23", "/interpreters", "/sheets", "/notice", "/nowhere"] {
    tab.visit(address)
    tab.set_printing(false)
    expect tab.has_text(css("body"), "can't be read") and tab.is_visible("Discard it")
    expect not tab.overflows_horizontally(css("html"))
    tab.set_printing(true)
    expect not tab.has_text(css("body"), "can't be read") and not tab.is_visible("Discard it")
  }
}

test "of several, the latest is offered, and discarding it brings back no other" {
  tab = open_tab("/")
  for at, saved in ["first", "second", "first", "third"] {
    store_text(tab, saved, is_heard: at < 3)
    rename(tab, "Try {at}")
    expect download(tab) == saved
    tab.reload()
    expect download(tab) == saved
  }

  discard(tab)
  expect_gone_for_good(tab, "Try 3")
}

test "the latest copy that an older version of the page kept is offered" {
  tab = open_blank_tab()
  count = each(1, 10)
  tab.store(:local, "tour.unread", "copy 1")
  for number in 2..=count { tab.store(:local, "tour.unread.{number}", "copy {number}") }
  tab.visit("/")
  expect download(tab) == "copy {count}"
}

test "it's still offered once something else has saved over it" {
  tab = opened_on(cut_off)
  store_text(tab, none)
  tab.reload()
  expect download(tab) == cut_off
}

test "discarding what was saved over the open tour keeps that tour, in every tab" {
  (first, second) = (open_tab("/"), open_tab("/"))
  rename(first, "Mine")
  store_text(first, cut_off)
  expect download(second) == cut_off and not first.has_text(css(".unread"), "example")
  discard(first)
  for tab in [second, first] { expect_gone_for_good(tab, "Mine") }
}

test "a yes doesn't discard another that came while the question was open" {
  tab = opened_on(cut_off)
  tab.click("Discard it")
  store_text(tab, "newer", is_heard: each(true, false))
  tab.click("Discard")
  expect tab.is_visible("Another tour that can't be read was just saved, so nothing was discarded.")
  expect download(tab) == "newer"
}

test "with no room for a copy, it can still be downloaded and discarded" {
  tab = open_blank_tab()
  store_text(tab, cut_off)
  tab.set_storage_full(true)
  tab.visit("/")
  rename(tab, "Unsaved")
  tab.reload()
  expect download(tab) == cut_off
  rename(tab, "Unsaved")
  discard(tab)
  expect tab.count(css(".unread")) == 0 and tab.stored_keys(:local) == []
  expect tab.texts(css("h1")) == ["Unsaved"] and not tab.is_disabled("Undo")
}

test "a saved tour that can't be read isn't passed over in silence" {
  tab = open_tab("/")
  store_text(tab, "damaged")
  tab.reload()
  expect tab.is_visible(
    "The tour that was saved in this browser can't be read, so this is the example."
  )
}
