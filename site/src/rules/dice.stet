// Chance for the searches. It always starts the same way, so that a week always gets the same plan.
// This is Park and Miller's generator, since std's needs 64 bits, which are slow in a browser.
const modulus = 2_147_483_647

type State = Int where 0 <= it < modulus

pub type Dice { state: State }

pub fn Dice.new() -> Dice { Dice { state: 1 } }

pub fn Dice.below(edit self, sides: Int) -> Size {
  require sides > 0
  claim result < sides

  @state = @state * 48_271 % modulus
  @state % sides
}
