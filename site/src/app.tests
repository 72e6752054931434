import test_tabs { css, open_tab }

with test_tabs

test "the first visit shows a birthday cake, with its message and eight flowers" {
  tab = open_tab("/")
  expect tab.texts(css(".stage .lettering")) == ["Happy Birthday", "Mia"]
  expect tab.count(css(".stage .decoration")) == 10
  expect tab.attribute(css("[aria-label='Mia’s rose']"), "transform") == "translate(0 -120)"
}
