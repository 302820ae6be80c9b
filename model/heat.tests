const dry_shade = Weather { celsius: 35, humidity_percent: 0, sun_watts: 0 }

expect core_rise(BodyRates { grams: 100_000 }, 83 * micro) == 1000

fn saturated_hpa(celsius: Celsius) -> F64 {
  F64(Weather { ..dry_shade, celsius, humidity_percent: 100 }.vapour()) / 10_000_000.0
}

test "saturated air holds what the tables say, to within 2%" {
  (celsius, hpa) = each(
    (0, 6.1),
    (5, 8.7),
    (10, 12.3),
    (15, 17.0),
    (20, 23.4),
    (25, 31.7),
    (30, 42.4),
    (35, 56.2),
    (40, 73.8),
    (45, 95.9),
    (50, 123.5),
  )
  expect (saturated_hpa(celsius) - hpa).abs() <= hpa * 0.02
}

test "it holds more with every degree" {
  for celsius in -90..90 { expect saturated_hpa(celsius) < saturated_hpa(celsius + 1) }
}

test sweat_rate {
  BodyRates {}, 0    => 0
  BodyRates {}, 500  => 500_000_000
  BodyRates {}, 3000 => 1_500_000_000
}

test gain_from_weather {
  BodyRates {}, dry_shade, 0                               => 0
  BodyRates {}, dry_shade, 1000                            => -12_000_000
  BodyRates {}, Weather { ..dry_shade, celsius: 45 }, 0    => 120_000_000
  BodyRates {}, Weather { ..dry_shade, sun_watts: 500 }, 0 => 55_000_000
}

test shed_by_sweat {
  1000, dry_shade                                      => 580
  1000, Weather { ..dry_shade, humidity_percent: 50 }  => 435
  1000, Weather { ..dry_shade, humidity_percent: 100 } => 0
}

test "at 35 °C, the share that drips off is exactly the square of the humidity" (sweat: u32) {
  for humidity_percent in 0..=100 {
    evaporated = sweat - Int(sweat) * humidity_percent * humidity_percent / 10_000
    expect shed_by_sweat(sweat, Weather { ..dry_shade, humidity_percent })
      == evaporated * 580 / 1000
  }
}
