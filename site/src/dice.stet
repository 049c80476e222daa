// Random numbers that a seed repeats. These need only 32 bits, which is quick in a browser.

pub type Dice { state: u32 }

pub fn Dice.new(seed: u32) -> Dice { Dice { state: seed } }

// A number from 0 to `sides - 1`.
pub fn Dice.roll(edit self, sides: Int) -> Int {
  require sides > 0
  claim 0 <= result < sides

  @state = @state *% 1_664_525 +% 1_013_904_223

  // The low bits of such a generator repeat quickly.
  Int(@state >> 12) % sides
}

pub fn Dice.percent(edit self, chance: Int) -> Bool { @roll(100) < chance }

// -1 or 1.
pub fn Dice.side(edit self) -> Int {
  claim result == -1 or result == 1

  @roll(2) * 2 - 1
}
