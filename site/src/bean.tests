fn roasted(seconds: Int, celsius: Int) -> Bean {
  var bean = Bean.new(130_000)
  for _ in 0..seconds * 60 { bean.warm(Gust { up: 500, temperature: celsius * degree }) }
  bean
}

test "a bean in hot air dries, cracks, swells and lightens" {
  (raw, done) = (Bean.new(130_000), roasted(60, 220))
  expect done.water == 0 and done.has_cracked
  expect done.girth() > 120
  expect 75 < done.weight() * 100 / raw.weight() < 88
}

test "warm air dries a bean without browning it" {
  bean = roasted(120, 95)
  expect bean.color == 0 and bean.water < raw_water and not bean.has_cracked
}

test "fierce air burns a bean black in half a minute" { expect roasted(30, 320).color == charcoal }

test "a bean that cools keeps its color" {
  var bean = roasted(40, 220)
  color = bean.color
  bean.quench()
  for _ in 0..600 { bean.warm(Gust {}) }
  expect bean.color == color > 0
}

test "a gust that can't lift a raw bean lifts a roasted one" {
  gust = Gust { up: 350 }
  expect not Bean.new(130_000).is_lifted_by(gust)
  expect roasted(60, 220).is_lifted_by(gust)
}

test "a faster gust gives more heat" {
  (bean, hot) = (Bean.new(130_000), 200 * degree)
  expect bean.heat_from(Gust { up: 900, temperature: hot })
    > 2 * bean.heat_from(Gust { up: 50, temperature: hot })
}

test "a bean that peaks at the scorching line isn't scorched, and one that passes it stays so" {
  var bean = Bean { ..Bean.new(130_000), temperature: 235_000 }
  bean.warm(Gust { temperature: 235_000 })
  expect bean.temperature == 235_000 and not bean.is_scorched

  bean.warm(Gust { temperature: 239_000 })
  expect bean.temperature == 235_001 and bean.is_scorched

  bean.quench()
  bean.warm(Gust {})
  expect bean.temperature == 20_000 and bean.is_scorched
}
