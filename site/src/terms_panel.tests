import test_tabs { css, open_tab }

with test_tabs

const rest = "Rest between trips"

test "the rest runs from 0 to 60 in fives, begins at 20, and is saved with her limit" {
  tab = open_tab("/")
  expect ["min", "max", "step"].map(name => tab.attribute(rest, name) else "") == ["0", "60", "5"]
  expect tab.value(rest) == "20"
  tab.type(rest, "45")
  tab.reload()
  expect tab.texts(css("aside output[for]")) == ["50 min", "45 min"]
}

test "terms from before there were rests still load, and a rest that she couldn't set doesn't" {
  tab = open_tab("/")
  tab.store(:local, "terms", `{"limit_minutes":35,"favor":"least_outside","allows_too_cold":true}`)
  expect tab.texts(css("aside output[for]")) == ["35 min", "20 min"]
  expect tab.count(css("main .alert")) == 0

  for minutes in [-5, 7, 65] {
    tab.store(:local, "terms", "\{\"rest_minutes\":{minutes}}")
    expect tab.count(css("main .alert")) == 1 and tab.value(rest) == "20"
  }
}
