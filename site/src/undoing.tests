import ./profile { profile_of }

fn planned(blower: Int) -> Setup {
  Setup { chamber: Chamber {}, blower: 80, celsius: 270, profile: profile_of([(0, blower, 270)]) }
}

test "the latest fifty steps keep their profiles, and an Undo past them changes nothing" {
  var history = History(), now = planned(60)
  for k in 0..60 { history.note_roast_again(planned(k), planned(k + 1)) }
  for k in reverse 10..60 { expect history.go(:back, edit now) and now == planned(k) }
  expect not history.go(:back, edit now) and now == planned(10)
  for k in 11..=60 { expect history.go(:forward, edit now) and now == planned(k) }
}
