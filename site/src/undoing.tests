import ./profile { profile_of }

fn plan_of(blower: Int) -> Profile { profile_of([(0, blower, 270)]) }

test "the latest fifty steps keep their profiles, and an Undo past them changes nothing" {
  var history = History(), built = Chamber {}, plan = plan_of(60)
  for k in 0..60 {
    history.record_with_profile(built, plan_of(k), plan_of(k + 1))
  }

  for k in reverse 10..60 {
    expect history.undo(edit built, edit plan) and plan == plan_of(k)
  }

  expect not history.undo(edit built, edit plan) and plan == plan_of(10)
  for k in 11..=60 {
    expect history.redo(edit built, edit plan) and plan == plan_of(k)
  }
}
