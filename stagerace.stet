// Steps an imagined desert runner's heat, stomach, water and fuel through a stage race.
