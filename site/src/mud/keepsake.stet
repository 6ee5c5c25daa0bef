// A castle as it's kept between visits. One whose water doesn't add up can't be read.
import json { Json }
import ./body { Body, largest_radius, smallest_radius }
import ./pile { Pile, most_blobs }
import ./shape { Shape }
import ./water { Water }
import ../vector { Vector }

// Nobody can play long enough to reach these limits, which keep a damaged save from overflowing.
type Id = Int where 0 <= it < 100_000_000
type Figure = F64 where -10_000.0 <= it <= 10_000.0

data KeptBlob { id: Id, x: Figure, y: Figure, radius: F64, tilt: Figure, flatness: F64 }
  where smallest_radius <= radius <= largest_radius and 0.0 <= flatness <= 1.0

KeptBlob is Json

pub type Keepsake { blobs: List<KeptBlob>, water: Water }
  claim @blobs.size == @water.blobs.size and @blobs.size <= most_blobs

pub Keepsake is Json

pub fn Keepsake.of(pile: Pile) -> Keepsake {
  claim identical(result.water, pile.water)

  Keepsake { blobs: pile.bodies.map(kept), water: pile.water }
}

fn kept(body: Body) -> KeptBlob {
  KeptBlob {
    id: body.id,
    x: body.at.x.round_to(2),
    y: body.at.y.round_to(2),
    radius: body.radius.round_to(2),
    tilt: body.shape.tilt.round_to(2),
    flatness: body.shape.flatness.round_to(2),
  }
}

pub fn Keepsake.pile(self) -> Pile {
  claim identical(result.water, @water)

  Pile.restored(@blobs.map(body_of), @water)
}

fn body_of(blob: KeptBlob) -> Body {
  shape = Shape { flatness: blob.flatness, tilt: blob.tilt }
  Body { id: blob.id, at: Vector { x: blob.x, y: blob.y }, radius: blob.radius, shape }
}
