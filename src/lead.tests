const names: List<Text> = ["Ada", "Ben", "Cy", "Di"]

fn lead_of(figures: [Int?]) -> Lead {
  var votes = Votes {}
  for at, figure in figures {
    if figure is some(number) { votes.figures[names[at]] = number }
  }

  Lead.among(Set.of(names[..figures.size]), votes)
}

test "the lead is over the runner-up, wherever they are in the list" {
  expect lead_of([60, 90, 10]) == Lead { leader: "Ben", margin: 30, total: 160 }
  expect lead_of([90, 10, 60]) == Lead { leader: "Ada", margin: 30, total: 160 }
  expect lead_of([10, 10, 11]) == Lead { leader: "Cy", margin: 1, total: 31 }
}

test "if nobody else has any votes, the lead is all of them" {
  expect lead_of([25]) == Lead { leader: "Ada", margin: 25, total: 25 }
  expect lead_of([0, 25, none]) == Lead { leader: "Ben", margin: 25, total: 25 }
}

test "nobody leads in a tie for first, or without a vote" {
  expect lead_of([40, 5, 40]) == Lead { leader: none, margin: 0, total: 85 }
  expect lead_of([0]) == Lead { leader: none, margin: 0, total: 0 }
  expect lead_of([0, none]) == Lead { leader: none, margin: 0, total: 0 }
}
