import test_tabs { css, open_tab }

with test_tabs

test "an address that leads nowhere offers the way back" {
  tab = open_tab("/nowhere")
  tab.click("Back to the tour")
  expect tab.texts(css("h1")) == ["Water Services Bill hearings"]
}
