// Steps an imagined desert runner's heat, stomach, water and fuel through a stage race.

import ./model/pack

pub type Food = pack.Food
