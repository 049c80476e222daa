// One coffee bean, and what the air does to it. Everything here is a whole number, so that the
// rules can be proved.

// Temperatures are in thousandths of a degree Celsius.
pub const degree = 1000
pub const room_temperature = 20 * degree
pub const crack_temperature = 196 * degree
pub const scorch_temperature = 235 * degree
const boiling_point = 100 * degree
pub type Temperature = Int where 0 <= it <= 400 * degree

// A color runs from raw green at 0, through yellow and brown, to charcoal.
pub const charcoal = 1_000_000
pub type Color = Int where 0 <= it <= charcoal

// Masses are in micrograms. No two beans are quite the same size.
pub const raw_water = 18_000
pub type Water = Int where 0 <= it <= raw_water
pub type DryMass = Int where 120_000 <= it <= 140_000

// Speeds are in thousandths of a cell for each step.
pub const top_air_speed = 5000
pub type AirSpeed = Int where -top_air_speed <= it <= top_air_speed

// The air that's passing a bean.
pub data Gust {
  across: AirSpeed = 0,
  up: AirSpeed = 0,
  temperature: Temperature = room_temperature,
}

// Other modules can't write these fields, so only `warm` ever changes a bean's color.
pub type Bean {
  pub readonly dry_mass: DryMass,
  pub readonly water: Water = raw_water,
  pub readonly temperature: Temperature = room_temperature,
  pub readonly color: Color = 0,
  pub readonly has_cracked: Bool = false,
  pub readonly is_scorched: Bool = false,
}
  claim if @temperature > 235 * degree { @is_scorched }

pub fn Bean.new(dry_mass: DryMass) -> Bean { Bean { dry_mass } }

// A bean loses its water first, and then some of its own substance as it chars.
pub fn Bean.weight(self) -> Int { @dry_mass + @water - @color / 100 }

// Its width, as a percentage of a raw bean's. It swells as it browns, and all at once as it cracks.
pub fn Bean.girth(self) -> Int {
  100 + @color / 50_000 + (if @has_cracked { 12 } else { 0 })
}

// How hard air at this speed pushes on the bean, in the units of its weight.
pub fn Bean.drag(self, speed: Int) -> Int { @girth() * speed * speed.abs() / 100 }

pub fn Bean.is_lifted_by(self, gust: Gust) -> Bool {
  claim if result { gust.up > 0 }

  // Whatever the formulas are, a breeze lifts no bean and a strong gust lifts them all.
  claim if gust.up <= 280 { not result }
  claim if gust.up >= 400 { result }

  @drag(gust.up) > @weight()
}

// The heat that it takes to warm the bean by a thousandth of a degree. Wet beans take more.
pub fn Bean.heat_capacity(self) -> Int { (@dry_mass + 3 * @water) / 1000 }

// The heat that passes from the air to the bean in one step. A faster gust gives more.
pub fn Bean.heat_from(self, gust: Gust) -> Int {
  contact = 60 + (gust.across.abs() + gust.up.abs()) / 4
  (gust.temperature - @temperature) * contact / 1000
}

// How much darker one step at this temperature makes a bean.
pub fn browning(temperature: Temperature) -> Int {
  claim result >= 0
  claim if temperature <= 100 * degree { result == 0 }
  claim if temperature >= 106 * degree { result > 0 }

  roasting = max(temperature - boiling_point, 0) / degree
  scorching = max(temperature - scorch_temperature, 0) / degree
  roasting * roasting / 32 + scorching * scorching * 2
}

pub proof fn hotter_browns_no_slower(cooler: Temperature, hotter: Temperature) {
  claim if cooler <= hotter { browning(cooler) <= browning(hotter) }
}

// The water that boils off in one step. Some seeps out even before the bean reaches the boil.
fn Bean.evaporation(self) -> Int {
  min(@water, max(@temperature - 70 * degree, 0) / (14 * degree))
}

// One step in this gust.
pub fn Bean.warm(edit self, gust: Gust) {
  // The color depends on the bean's own temperature and on nothing else, and never gets lighter.
  claim @color == min(old @color + browning(old @temperature), charcoal)
  claim @color >= old @color

  // Going above the line scorches a bean for good, and nothing else does.
  claim @is_scorched == (old @is_scorched or @temperature > 235 * degree)

  // Heat only flows from the hotter to the colder.
  claim min(old @temperature, gust.temperature) <= @temperature
  claim @temperature <= max(old @temperature, gust.temperature)

  // And it does flow, unless the difference is small enough to be lost in rounding.
  claim if gust.temperature >= old @temperature + 4 * degree { @temperature > old @temperature }
  claim if gust.temperature <= old @temperature - 4 * degree { @temperature < old @temperature }

  // A bean only ever dries, lightens and swells.
  claim @water <= old @water and @weight() <= old @weight() and @girth() >= old @girth()

  // So roasting only makes it easier to lift, which is how a steady jet ends up blowing it out.
  claim every other: Gust {
    if old @is_lifted_by(other) { @is_lifted_by(other) }
  }

  warming = @heat_from(gust) / @heat_capacity()
  @color = min(@color + browning(@temperature), charcoal)
  @water -= @evaporation()
  @has_cracked = @has_cracked or @temperature >= crack_temperature
  @temperature += warming
  @is_scorched = @is_scorched or @temperature > scorch_temperature
}

// The bean as `warm` would leave it, for claims to compare with.
pub fn Bean.warmed(self, gust: Gust) -> Bean {
  var after = self
  after.warm(gust)
  after
}

// The chute is cold, and stops the roast at once.
pub fn Bean.quench(edit self) {
  claim (old self).is_quenched_to(self)

  @temperature = room_temperature
}

pub spec fn Bean.is_quenched_to(self, after: Bean) -> Bool {
  after == Bean { ..self, temperature: room_temperature }
}
