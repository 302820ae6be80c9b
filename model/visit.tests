test "a refill and a top-up draw on one ration" {
  var visit = Visit.after([], 3000, Filling { taken_ml: 2000 })
  visit.top_up = Filling { taken_ml: 350 }
  expect visit.left_ml() == 650 and visit.before_top_up().left_ml() == 1000
}

test "what's left and what's poured away add up from one visit to the next" {
  var visits = List<Visit>()
  visits.push(Visit.after(visits, 3000, Filling { taken_ml: 700 }))
  visits.push(Visit.after(visits, 50, Filling { poured_away: 8_900_000 }))
  visits.push(Visit.after(visits, 0, Filling {}))
  expect visits.map(visit => visit.passed_up_earlier_ml) == [0, 2300, 2300 + 50 + 8]
}

test "spilled drops count toward the blame, but weren't passed up" {
  (spilled, because) = each((599_999, DryBecause.ration), (600_000, DryBecause.plan))
  var visit = Visit.after([], 24, Filling { taken_ml: 12, spilled: 400_000 })
  visit.top_up = Filling { taken_ml: 12, spilled }
  expect visit.blame() == because and visit.passed_up_ml() == 0
}
