import test_tabs { css, open_tab }

with test_tabs

test "“How it works” explains rests and digging trips" {
  tab = open_tab("/")
  tab.click("How it works")
  expect tab.texts(css(".about dt"))[5..] == ["Rests", "Digging trips"]
  expect tab.has_text(css(".about"), "For up to 5 pieces it's the best schedule there is.")
}

test "“How it works” explains lost copies" {
  tab = open_tab("/")
  tab.click("How it works")
  expect tab.has_text(css(".about"), "Lost copies are those that you unticked on a trip card")
  expect tab.has_text(css(".about"), "the coldest place that this box has been in, from the loss")
  expect tab.has_text(css(".about"), "it misses any cold that the copy met outside that box")
}
