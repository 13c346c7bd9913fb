import test_tabs { css, open_tab, wait }
import ./helpers { scheduled_head_out }

with test_tabs

test "the keyboard brings up an alternative's caveat, and the minutes behind a bar" {
  tab = open_tab("/")
  for (before, tip) in [
    ("One more Servo amplifier, 20 A", "Set its current limit to 20 A."),
    (scheduled_head_out, "Walk 8 min, dig 5 min, unstack 10 min, search 17 min"),
    ("Head out on trip 3", "Walk 10 min, search 7 min"),  // Next is the ranking's first copy.
  ] {
    tab.focus(before)
    tab.press("tab")
    wait(1s)
    expect tab.texts(css("[role=tooltip]")) == [tip]
  }
}

test "no screen has a tooltip that only a mouse can bring up" {
  reachable = [
    "button, input, [tabindex='0']",
    "label:has(input[data-tip])",
    ".copy:has(button[data-tip]) .effort-bar > *, .trip:has(button[data-tip]) .effort-bar > *",
    ".copy [data-effort=warming]",  // The row spells this one out.
    ".verdict",                     // The sheet for the copy's place spells this one out.
  ].join(", ")

  tab = open_tab("/")
  for step in ["Head out on trip 1", "Log the trip", "Look indoors", "Close", "All stock"] {
    tab.click(step)
    expect tab.count(css("[data-tip]:not({reachable})")) == 0
  }
}

test "every screen fits a phone" {
  tab = open_tab("/")
  tab.resize(360, 740)
  for step in ["Cabin freezes", "Head out on trip 1", "Log the trip", "All stock"] {
    tab.click(step)
    expect not tab.overflows_horizontally(css("html"))
  }
}

test "clicking and typing at random breaks nothing" {
  set_time_limit(120s)
  tab = open_tab("/")
  tab.run_random_steps(150)
  expect tab.count(css(".masthead")) == 1
}
