// One side of the cone: the column of rings that faces the knife or the grill as a whole.
import json { Json }
import ./piece { Piece }

// One ring's layers on one side, from the skewer outward. Only the last is exposed.
pub data Stack { layers: List<Piece> }
pub Stack is Json

// The number of layers is the radius of the exposed piece.
pub fn Stack.radius(self) -> Size { @layers.size }

pub fn Stack.exposed(self) -> Piece? { @layers.last() }

// The rings are listed from top to bottom.
pub data Side { rings: List<Stack> }
pub Side is Json

// How far out the knife meets this side. It's zero once the side is bare.
pub fn Side.radius(self) -> Size {
  claim every ring in @rings { ring.layers.size <= result }
  claim result == 0 or any ring in @rings { ring.layers.size == result }

  @rings.map(ring => ring.radius()).max() else 0
}

pub fn Side.is_bare(self) -> Bool { @radius() == 0 }

pub fn Side.has_burnt(self) -> Bool {
  claim result == any ring in @rings {
    any piece in ring.layers { piece.stage == :burnt }
  }

  @rings.any(ring => ring.layers.any(piece => piece.stage == :burnt))
}

// The brief's words for what a cut takes: no other ring on the side reaches farther out.
pub spec fn stands_out(ring: Stack, side: Side) -> Bool {
  ring.layers.size > 0 and every other in side.rings { other.layers.size <= ring.layers.size }
}

// The pieces that the knife would take, from top to bottom.
pub fn Side.cut(self) -> List<Piece> {
  claim result
    == @rings.filter_map(ring => if stands_out(ring, self) { ring.layers.last() } else { none })

  radius = @radius()
  @rings.filter_map(ring => if ring.radius() == radius { ring.exposed() } else { none })
}

// What's left after the cut.
pub fn Side.shaved(self) -> Side {
  claim result.rings.size == @rings.size
  claim every i, ring in @rings {
    if stands_out(ring, self) {
      result.rings[i].layers == ring.layers[..ring.layers.size - 1]
    } else {
      result.rings[i] == ring
    }
  }

  radius = @radius()
  Side { rings: @rings.map(ring => if ring.radius() == radius { ring.peeled() } else { ring }) }
}

fn Stack.peeled(self) -> Stack {
  var layers = @layers
  _ = layers.pop()
  Stack { layers }
}

// The side after one turn at the grill.
pub fn Side.grilled(self) -> Side {
  claim result.rings.size == @rings.size
  claim every i, ring in @rings { only_exposed_cooked(ring, result.rings[i]) }

  Side { rings: @rings.map(ring => ring.grilled()) }
}

pub spec fn only_exposed_cooked(before: Stack, after: Stack) -> Bool {
  after.layers.size == before.layers.size and every depth, piece in before.layers {
    after.layers[depth] == if depth == before.layers.size - 1 { piece.cooked() } else { piece }
  }
}

fn Stack.grilled(self) -> Stack {
  var layers = @layers
  if layers.pop() is some(exposed) { layers.push(exposed.cooked()) }
  Stack { layers }
}
