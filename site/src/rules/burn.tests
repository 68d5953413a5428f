test "flames from both ends meet nearer to the one that caught later" {
  burn = Burn { fuel: 100, from_tick: 10, to_tick: 50 }
  expect [10, 30, 60, 80, 999].map(tick => burn.eaten(tick))
    == [(0, 0), (20, 0), (50, 10), (70, 30), (70, 30)]
  expect (burn.first_tick(), burn.last_tick()) == (10, 80)
}

expect Burn { fuel: 100, from_tick: 100, to_tick: 0 }.eaten(999) == (0, 100)
