import test_tabs { css, open_tab }

test "every breed is drawn in every pose" with test_tabs {
  expect open_tab("/").count(css("svg")) == 24
}
