// Numbers that look random, and are the same on every run.
import shading

pub type Dice { rolls: u32 = 0 }

pub fn Dice.new() -> Dice { Dice {} }

// A number from 0 to 1.
pub fn Dice.roll(edit self) -> F32 {
  @rolls = @rolls +% 1
  shading.random(@rolls)
}
