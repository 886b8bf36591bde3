test "a card fails a call on each term that it doesn't meet, in order" {
  card = Card { areas: ["north", "east"], min_pay: 40, min_days: 5 }
  expect card.unmet(CallTerms { area: "east", pay: 40, days: 5 }).is_empty()
  expect card.unmet(CallTerms { area: "north", pay: 39.99, days: 5 }) == [:pay]
  expect card.unmet(CallTerms { area: "north", pay: 40, days: 4 }) == [:days]
  expect card.unmet(CallTerms { area: "nort", pay: 1_000, days: 1_000 }) == [:area]
  expect card.unmet(CallTerms { area: "south", pay: 1, days: 1 }) == [:area, :pay, :days]
  expect Card { areas: ["north"] }.unmet(CallTerms { area: "north", pay: 0.01, days: 1 }).is_empty()
}
