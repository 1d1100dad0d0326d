fn area(left: Int, top: Int, right: Int, bottom: Int) -> Area { Area { left, top, right, bottom } }

const middle = View { shown: area(12, 7, 30, 20), side: 2.5 }

test "a part has the whole chart's heavy lines and numbers, and its own edges aren't heavy" {
  ruled = middle.rule(area(0, 0, 99, 99)).into_text()
  expect ruled.starts_with("<path d='M0 0V32.5M2.5 0V32.5")
  expect ruled.contains("'M20 0V32.5M45 0V32.5M0 7.5H45M0 32.5H45'")
  expect ruled.contains("x='20' y='-12' text-anchor='middle'>20<")
  expect ruled.contains("x='45' y='-12' text-anchor='middle'>30<")
  expect ruled.contains("y='10.5' text-anchor='end'>10<")
  expect ruled.contains("y='35.5' text-anchor='end'>20<")
  expect ruled.count("<text") == 4
}

test "the chart's own edge is heavy and has no number" {
  ruled = middle.rule(area(0, 0, 30, 20)).into_text()
  expect ruled.contains("'M0 32.5H45M45 0V32.5M20 0V32.5M0 7.5H45'")
  expect ruled.count("<text") == 2
}

test "a center line has arrows only where it's in view, even at the very edge" {
  expect middle.arrows(area(0, 0, 23, 41)) == ""
  expect middle.arrows(area(0, 0, 61, 13)) == ""
  expect middle.arrows(area(0, 0, 60, 41)) == "M45 -1l-5-8h10zM45 33.5l-5 8h10z"
  expect middle.arrows(area(0, 0, 61, 21)) == "M-1 8.75l-8-5v10zM46 8.75l8-5v10z"
}

test "an outline has just the sides that are in view" {
  expect middle.outline(area(14, 9, 16, 11)) == "M5 5H10V10H5z"
  expect middle.outline(area(14, 9, 99, 99)) == "M5 5H45M5 5V32.5"
  expect middle.outline(area(0, 0, 16, 11)) == "M0 10H10M10 0V10"
  expect middle.outline(area(30, 0, 99, 99)) == "M45 0V32.5"
  expect middle.outline(each(area(0, 0, 99, 99), area(31, 9, 99, 11), area(14, 0, 16, 6))) == ""
}
