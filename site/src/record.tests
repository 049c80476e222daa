import ./cupping

test development {
  86, 104  => 17
  37, 54   => 31
  54, 54   => 0
  none, 85 => none
  37, none => none
  none, 0  => none
}

test "the latest twenty are kept, and two from one instant are in the same order for any tab" {
  all = List.filled_by(22, k => Listing { stamp: k * 7 % 22 / 2, key: "{k}" })
  expect latest(all).map(one => one.stamp) == List.filled_by(20, k => 10 - k / 2)
  expect latest(all) == latest(all.reversed()) and latest([]).is_empty()
}

fn record_of(roast: World) -> Record {
  recipe = Recipe { setup: Setup.of(:fountain) }
  Record.of(0, 1, roast, Cupping.of_roast(roast.roaster, :medium), recipe)
}

test "the curve reaches the drop, even if that comes between the journal's samples" {
  setup = Setup.of(:fountain)
  var roast = World.new(1)
  while roast.roaster.seconds() < 3 { roast.step(setup) }
  celsius = roast.report().celsius
  roast.drop_batch()
  curve = record_of(roast).curve
  expect curve.map(reading => reading.second) == [0, 1, 2, 3] and curve[3].celsius == celsius
  expect json.try_decode<Record>(json.encode(record_of(roast))) == record_of(roast)
}
