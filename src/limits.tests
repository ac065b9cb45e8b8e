test "a screen may reach each limit, but not pass it" {
  var tally = Tally.new()
  tally.add(1, parts: 5_000_000, characters: 250_000_000)
  expect tally.add(2, parts: 1) fails Excess {
    at: 2,
    message: "written out in full, the screen has more than 5,000,000 parts",
  }

  expect tally.add(3, characters: 1) fails Excess {
    at: 3,
    message: "written out in full, the screen has more than 250,000,000 characters",
  }

  check_text(4, Length { characters: 1_000_000 })
  expect check_text(4, Length { characters: 1_000_001 }) fails Mistake { at: 4, .. }
}
