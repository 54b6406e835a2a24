import test_tabs { css, open_tab }

with test_tabs

test "the tree shows all 46 relatives, with their ages" {
  tab = open_tab("/")
  expect tab.count(css(".relative")) == 46
  expect tab.texts(css("#person-zia text")) == ["Zia", "29"]
}
