import test_tabs { css, open_tab }

with test_tabs

test "the page says that every species is invented" {
  tab = open_tab("/")
  expect tab.has_text(css("main"), "Every species here is invented.")
}
