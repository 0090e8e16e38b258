import ../samples { Day, brought_home, fourth_morning, named }

test "nothing that's done today changes the summer at dawn, from which the best plan is found" {
  var summer = fourth_morning()
  for step in [
    Step.feed(:pip),
    :set_out(named(summer, "Indigo Bubble")),
    :choose(named(summer, "Rose Star Shell")),
    :bring_home,
    :let_go(named(summer, "Sky Moon Snail")),
    :keep(named(summer, "Rose Conch")),
    :ask_for(named(summer, "Sky Moon Snail")),
  ] {
    before = copy summer
    expect summer.play(step) and summer != before and summer.at_dawn() == fourth_morning()
  }
}

test "the summer as planned is the one from before the find came home, whatever is kept since" (
  seed: Int,
  days: [Day; 12],
  visit: Visit,
  keeps: [Bool; 4],
) {
  set_time_limit(120s)
  planned = samples.planned_summer(seed, days, visit)
  var evening = brought_home(planned)
  samples.sort_out_ledge(edit evening, keeps)
  expect planned.as_planned() == planned and evening.as_planned() == planned
}
