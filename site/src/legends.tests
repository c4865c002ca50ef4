// Every color that stands for a verdict is explained in words.
import test_tabs { css, open_tab }

with test_tabs

test "a proposed turn's color is explained without the pointer" {
  tab = open_tab("/")
  tab.click("All hands")
  tab.click("Fair rotation")
  expect tab.count(css(".turn [data-verdict=night]")) == 1
  expect tab.texts(css(".legend [data-verdict=night]")) == ["Night"]
}

test "every report has a legend for the verdicts that it shows as colors" {
  tab = open_tab("/")
  tab.click("All hands")
  tab.click(each("Through the year", "Around the clock", "Fair rotation"))
  expect tab.count(css(".contents [data-verdict][data-tip]")) > 0
  expect tab.texts(css(".contents .legend li"))
    == ["In hours", "Early", "Late", "Night", "Weekend", "Holiday"]
}
