// The whole cone, and which way it's turned.
import ./piece { Piece }
import ./side { Side }

// With an odd number of sides, two are equally far from the knife, and both face the grill.
pub type Sides = List<Side> where it.size == 3 or it.size == 5 or it.size == 7

// `facing` is the side at the knife.
pub type Spit { pub readonly sides: Sides, pub readonly facing: Size }
  claim @facing < @sides.size

pub fn Spit.new(take sides: Sides) -> Spit { Spit { sides, facing: 0 } }

// The fewest steps round the cone from one side to another.
pub spec fn steps_between(a: Int, b: Int, side_count: Int) -> Int {
  min((a - b).abs(), side_count - (a - b).abs())
}

// Whether `side` faces the grill while `knife` faces the knife.
pub fn Spit.is_far_side(self, side: Size, knife: Size) -> Bool {
  require side < @sides.size and knife < @sides.size
  claim result == every other in 0..@sides.size {
    steps_between(other, knife, @sides.size) <= steps_between(side, knife, @sides.size)
  }

  // Some side is always half way round, rounded down.
  spec opposite = (knife + @sides.size / 2) % @sides.size
  prove steps_between(opposite, knife, @sides.size) == @sides.size / 2

  gap = (side - knife).abs()
  gap == @sides.size / 2 or gap == @sides.size / 2 + 1
}

// The sides that would cook if `knife` were turned to the knife.
pub fn Spit.far_sides(self, knife: Size) -> List<Size> {
  require knife < @sides.size
  claim every side: Size {
    result.has(side) == (side < @sides.size and @is_far_side(side, knife))
  }

  var found = List<Size>()
  for side in 0..@sides.size {
    if @is_far_side(side, knife) { found.push(side) }
  }

  found
}

pub fn Spit.at_knife(self) -> read Side { @sides[@facing] }

pub fn Spit.has_burnt(self) -> Bool {
  claim result == any side in @sides { side.has_burnt() }

  @sides.any(side => side.has_burnt())
}

// Brings a side to the knife, and cooks the two that then face the grill.
pub fn Spit.turn_to(edit self, knife: Size) {
  require knife < @sides.size
  claim @facing == knife and @sides.size == old @sides.size
  claim every i, side in old @sides {
    @sides[i] == if @is_far_side(i, knife) { side.grilled() } else { side }
  }

  // A cut never changes between being chosen and being made.
  claim @sides[knife] == (old @sides)[knife]

  @facing = knife
  for i in 0..@sides.size {
    if @is_far_side(i, knife) { @sides[i] = @sides[i].grilled() }
  }
}

// Shaves the side at the knife, and returns what came off.
pub fn Spit.shave(edit self) -> List<Piece> {
  claim result == (old self).at_knife().cut()
  claim @facing == old @facing and @sides.size == old @sides.size
  claim every i, side in old @sides {
    @sides[i] == if i == @facing { side.shaved() } else { side }
  }

  cut = @sides[@facing].cut()
  @sides[@facing] = @sides[@facing].shaved()
  cut
}
