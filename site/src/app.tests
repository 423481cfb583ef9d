import test_tabs { css, open_tab }

test "the page opens on a map with islands" with test_tabs {
  tab = open_tab("/")
  expect (tab.attribute(css(".land"), "d") else "").split('Z').list().size > 4
}
