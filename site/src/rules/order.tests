// On a cake of 14,000 mm², these are meant to be 2,000 and 3,000 mm².
const party = Order { small: 4, large: 2 }

test "the intended portions add up to the cake" {
  expect party.intended_area(:small, 14_000) == 2000.0
  expect party.intended_area(:large, 14_000) == 3000.0
  expect Order { ..party, ratio: :double }.intended_area(:large, 16_000) == 4000.0
  expect Order { ..party, ratio: :quarter_more }.intended_area(:large, 13_000) == 2500.0
}

test "a portion right on the margin is inside it, and the next size isn't" {
  expect party.percent_off(:small, 2200, 14_000) == 10
  expect party.percent_off(:small, 2201, 14_000) == 11
  expect party.percent_off(:large, 2700, 14_000) == -10
  expect party.percent_off(:large, 2699, 14_000) == -11
}

test "a percentage that isn't just past the margin is rounded to the nearest" {
  expect party.percent_off(:small, 2009, 14_000) == 0
  expect party.percent_off(:small, 1989, 14_000) == -1
  expect party.percent_off(:small, 3004, 14_000) == 50
}
