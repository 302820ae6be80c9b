import ./fixtures { mild }
import ./pack { Food, Pack }
import ./rates { BodyRates }

// The stomach has room for only one of these at a time.
const stew = Food { name: "stew", grams: 1000, kcal: 60, carb_percent: 50, portions: 3 }

test "a portion waits until it's due, and then until there's room" {
  var runner = Runner(BodyRates {}, Pack(0, [stew])), menu = Menu()
  menu.schedule(0, runner.pack, ["stew", "stew"], 10, 10)
  for (now_ms, eaten) in [(9, 0), (10, 1), (20, 1)] {
    menu.serve(edit runner, now_ms)
    expect runner.pack.supplies[0].eaten == eaten
  }

  for _ in 0..6 { runner.pass_time(0, mild, 60_000) }
  menu.serve(edit runner, 360_000)
  expect runner.pack.supplies[0].eaten == 2 and menu.missed_by(360_000, runner.pack).is_empty()
}

test "only a portion that fell due counts as missed" {
  var runner = Runner(BodyRates {}, Pack(0, [stew])), menu = Menu()
  menu.schedule(0, runner.pack, ["figs", "stew", "stew", "stew"], 0, 10)
  menu.serve(edit runner, 20)
  expect menu.missed_by(30, runner.pack) == [
    MissedFood { name: "figs", due_ms: 0, because: :none_left },
    MissedFood { name: "stew", due_ms: 20, because: :no_room },
  ]
  expect menu.missed_by(31, runner.pack)[2..]
    == [MissedFood { name: "stew", due_ms: 30, because: :no_time }]
}
