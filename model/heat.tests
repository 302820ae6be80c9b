const dry_shade = Weather { celsius: 35, humidity_percent: 0, sun_watts: 0 }

expect core_rise(BodyRates { grams: 100_000 }, 83 * micro) == 1000

test sweat_rate {
  BodyRates {}, 0    => 0
  BodyRates {}, 500  => 500_000_000
  BodyRates {}, 3000 => 1_500_000_000
}

test gain_from_weather {
  BodyRates {}, dry_shade, 0                               => 0
  BodyRates {}, dry_shade, 1000                            => -12_000_000
  BodyRates {}, Weather { ..dry_shade, celsius: 45 }, 0    => 120_000_000
  BodyRates {}, Weather { ..dry_shade, sun_watts: 500 }, 0 => 55_000_000
}

test shed_by_sweat {
  1000, dry_shade                                      => 580
  1000, Weather { ..dry_shade, humidity_percent: 50 }  => 435
  1000, Weather { ..dry_shade, humidity_percent: 100 } => 0
}
