// All that the player controls, and how each control changes it.
import json { Json }
import ./board { Cell }
import ./chamber { Chamber, Percent }
import ./designs { Design }
import ./grade { Grade }
import ./profile { Profile, Setting }

pub const coolest = 150
pub const hottest = 350
pub type Celsius = Int where coolest <= it <= hottest

// Whether the profile is switched on, and if so, whether the player has taken over from it.
pub type Steering = off | in_charge | taken_over
pub Steering is Json

// With no `goal`, the batch stays in until it's dropped by hand.
// `blower` and `celsius` don't count while the profile is in charge. It never writes them, so a
// Setup only changes when the player changes it.
pub data Setup {
  chamber: Chamber,
  blower: Percent,
  celsius: Celsius,
  goal: Grade? = :medium,
  profile: Profile = Profile(),
  steering: Steering = :off,
}

pub Setup is Json

pub fn Setup.of(design: Design) -> Setup {
  Setup { chamber: design.chamber(), blower: design.blower, celsius: design.celsius }
}

// Where the sliders are at this second of the roast's clock.
pub fn Setup.setting_at(self, second: Int) -> Setting {
  require second >= 0
  claim if @steering == :in_charge {
    @profile.gives(second, result)
  } else {
    result.blower == @blower and result.celsius == @celsius
  }

  if @steering == :in_charge {
    @profile.at(second)
  } else {
    Setting { blower: @blower, celsius: @celsius }
  }
}

// Sets both sliders, and takes over from the profile if that's in charge.
pub fn Setup.set_by_hand(edit self, setting: Setting) {
  claim @steering != :in_charge and (@steering == :off) == (old @steering == :off)
  claim @blower == setting.blower and @celsius == setting.celsius
  claim identical(@profile, old @profile)

  (@blower, @celsius) = (setting.blower, setting.celsius)
  if @steering == :in_charge { @steering = :taken_over }
}

// Switching the profile off leaves the sliders where they are at this second.
pub fn Setup.switch_profile(edit self, is_on: Bool, second: Int) {
  require second >= 0
  claim @steering == if is_on { Steering.in_charge } else { Steering.off }
  claim is_on or @setting_at(second) == old @setting_at(second)
  claim identical(@profile, old @profile)

  if not is_on { @set_by_hand(@setting_at(second)) }
  @steering = if is_on { :in_charge } else { :off }
}

// The same, but with the profile back in charge if it's switched on.
pub fn Setup.resumed(self) -> Setup {
  if @steering == :off { self } else { Setup { ..self, steering: :in_charge } }
}

// Takes a ready-made chamber and its settings, and keeps the goal and the profile's points.
pub fn Setup.move_to(edit self, design: Design) {
  self = Setup { ..Setup.of(design), goal: @goal, profile: @profile }
}

// Saving asks: would the page open with another wall, jet, setting or profile? Handing the sliders
// back to the profile doesn't count, since the page opens that way anyhow.
pub fn Setup.is_worth_saving_after(self, before: Setup) -> Bool {
  // What isn't saved would open as the same roast.
  claim result
    or (@goal == before.goal
      and @profile == before.profile
      and @chamber.jets == before.chamber.jets)
  claim result or every cell: Cell { @chamber.is_solid(cell) == before.chamber.is_solid(cell) }
  claim result or @resumed().steering == before.resumed().steering
  claim result
    or @steering == :in_charge
    or (@blower == before.blower and @celsius == before.celsius)

  has_same_sliders = if @steering == :in_charge {
    before.steering != :off
  } else {
    (@steering, @blower, @celsius) == (before.steering, before.blower, before.celsius)
  }

  not has_same_sliders
    or @goal != before.goal
    or @profile != before.profile
    or not @chamber.is_like(before.chamber)
}
