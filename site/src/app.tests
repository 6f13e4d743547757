import test_tabs { open_tab, role }

test "the page opens on the valley" with test_tabs {
  expect open_tab("/").is_visible(role(:img, "A moonlit valley"))
}
