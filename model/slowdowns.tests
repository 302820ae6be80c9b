import ./limits { Pace }
import ./pack { Pack }
import ./rates { BodyRates }
import ./report { Activity, Reading }
import ./runner { Runner }

const as_planned = Activity.running(Pace { planned_speed: 8000, speed: 8000, limit: none })

fn slowed(limit: Limit) -> Activity { :running(Pace { planned_speed: 8000, speed: 6000, limit }) }

fn a_minute_each(activities: [Activity]) -> List<Step> {
  List.filled_by(activities.size, at => Step {
    from_ms: at * 60_000,
    to_ms: (at + 1) * 60_000,
    from_metre: at * 100,
    to_metre: (at + 1) * 100,
    activity: activities[at],
    reading: Reading.of(Runner(BodyRates {}, Pack(0, []))),
  })
}

test "steps in a row with one limit are one slowdown" {
  expect find_slowdowns(a_minute_each([as_planned, slowed(:heat), slowed(:heat), :in_camp])) == [
    Slowdown {
      limit: :heat,
      from_ms: 60_000,
      to_ms: 180_000,
      from_metre: 100,
      to_metre: 300,
      lost_ms: 30_000,
    },
  ]
}

test "another limit, a rest or a return to the plan ends a slowdown" {
  steps = a_minute_each([
    slowed(:heat),
    slowed(:fuel),
    :at_checkpoint,
    slowed(:fuel),
    as_planned,
    slowed(:fuel),
  ])
  expect find_slowdowns(steps).map(slowdown => slowdown.limit) == [:heat, :fuel, :fuel, :fuel]
}

expect find_slowdowns([]).is_empty()
