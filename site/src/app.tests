import test_tabs { css, open_tab }

with test_tabs

test "the page opens on the headland" {
  tab = open_tab("/")
  expect tab.texts(css("h1")) == ["Pipes on the Headland"]
  expect tab.count(css(".scenery")) == 1
}
