import test_tabs { css, open_tab }

test "the page opens on a midwinter sunrise that lights the carving" with test_tabs {
  tab = open_tab("/")
  scale = tab.bounding_box(css("#plan")).width / 1800.0
  expect tab.color_at(css("#plan"), 640.0 * scale, 1348.0 * scale).r > 240
}
