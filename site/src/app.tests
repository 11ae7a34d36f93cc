import test_tabs { css, open_tab }

with test_tabs

test "a first visit shows the sample's course" {
  tab = open_tab("/")
  expect tab.texts(css(".board")).join(" ") == "Start 1 2 3 4 5 6 7 8 9 10 11 12 Finish"
}
