// An amount of vase life, with its mark.
import ./units { Life }

// What's left or what was lost, and whether any of the time behind it was charged by a guess.
pub data Figure { life: Life, is_estimated: Bool }

pub fn Figure.exact(life: Life) -> Figure { Figure { life, is_estimated: false } }

pub fn Figure.plus(self, other: Figure) -> Figure {
  Figure { life: @life + other.life, is_estimated: @is_estimated or other.is_estimated }
}

pub fn Figure.minus(self, other: Figure) -> Figure {
  Figure { life: @life - other.life, is_estimated: @is_estimated or other.is_estimated }
}
