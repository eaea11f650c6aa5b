import test_tabs { css, open_tab }

with test_tabs

test "the page opens on the sample week" {
  tab = open_tab("/")
  expect tab.texts(css("h1")) == ["Washing out hazelnut and almond costs Nonna Verde 80 minutes"]
  expect tab.texts(css(".day h2")) == ["Tuesday", "Wednesday", "Thursday", "Friday"]
  expect tab.count(css(".scoop")) == 22
}

test "a damaged save is reported" {
  tab = open_tab("/")
  expect tab.count(css(".alert")) == 0
  tab.store(:local, "week", "not a week")
  tab.reload()
  expect tab.texts(css(".alert")) == ["The saved week couldn’t be read, so this is the sample."]
}
