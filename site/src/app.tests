import test_tabs { css, open_tab, role }

with test_tabs

test "each challenge names its shelf, and draws it where the flight will find it" {
  tab = open_tab("/")
  expect tab.texts(css(".briefing h2")) == ["Land on Poetry 8 am · First flight"]
  expect tab.attribute(css(".target"), "transform") == "translate(920.0,510.0)"
  expect tab.attribute(css(".target .case"), "width") == "320"

  tab.click(css("[role=tab]", showing: "Fables"))
  expect tab.texts(css(".bookcase .name")) == ["Fables", "Law"]
  expect tab.texts(css(".target .name")) == ["Fables"]
}

test "moving air is drawn for each radiator and door, as wide as it blows" {
  tab = open_tab("/")
  expect tab.attribute(css(".warm polygon"), "points")
    == "640.0,640.0 697.6,0.0 402.4,0.0 460.0,640.0"

  tab.click(css("[role=tab]", showing: "Rare Books"))
  expect tab.count(css(".radiator")) == 3 and tab.count(css(".stream.warm")) == 3
  expect tab.count(css(".door")) == 1 and tab.count(css(".stream.cool")) == 1
}
