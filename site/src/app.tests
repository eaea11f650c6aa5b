import test_tabs { css, open_tab }

test "the page opens on the sample week" with test_tabs {
  tab = open_tab("/")
  expect tab.texts(css("h1")) == ["Washing out hazelnut and almond costs Nonna Verde 80 minutes"]
  expect tab.texts(css(".day h2")) == ["Tuesday", "Wednesday", "Thursday", "Friday"]
  expect tab.count(css(".scoop")) == 22
}
