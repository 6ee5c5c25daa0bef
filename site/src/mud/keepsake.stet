// A castle as it's kept between visits. A save can't be read if its water doesn't add up, if two of
// its blobs have the same id, or if one is where no mud could be, or crushed in among others.
import json { Json }
import ./body { Body, largest_radius, smallest_radius }
import ./footing
import ./neighbors { Grid }
import ./pile { Pile, most_blobs }
import ./shape { Shape }
import ./stone { clear_of_core, is_deep_in_stone, scene_height }
import ./water { Water }
import ../vector { Vector }

// Nobody can play long enough to reach these limits, which keep a damaged save from overflowing.
const id_limit = 100_000_000
const largest_figure = 10_000.0
const most_poured = 1_000_000_000_000_000

// This is over twice as many as a blob has had in the roughest games.
const most_neighbors = 24

type Id = Int where 0 <= it < id_limit
type Figure = F64 where -largest_figure <= it <= largest_figure

// A blob that's falling out of sight gets half this far below the scene before it's forgotten.
const lowest = scene_height + 100.0

data KeptBlob { id: Id, x: Figure, y: Figure, radius: F64, tilt: Figure, flatness: F64 }
  where smallest_radius <= radius <= largest_radius and 0.0 <= flatness <= 1.0

KeptBlob is Json

fn KeptBlob.is_astray(self) -> Bool { is_deep_in_stone(Vector { x: @x, y: @y }) or @y > lowest }

pub type Keepsake { blobs: List<KeptBlob>, water: Water }
  claim @blobs.size == @water.blobs.size and @blobs.size <= most_blobs
  // allow(slow-guard): the claim above keeps the list to 2,000 blobs.
  claim every later in 0..@blobs.size {
    every earlier in 0..later { @blobs[earlier].id != @blobs[later].id }
  }
  claim every blob in @blobs { not blob.is_astray() }

pub Keepsake is Json

// Reads a save, unless playing on from it would overflow or hang. These two limits aren't claims of
// the type, since it isn't proved that a castle keeps to them.
pub fn from_text(text: Str) -> Keepsake? {
  save = try json.try_decode<Keepsake>(text)
  if save.water.poured > most_poured or is_crushed(save.blobs.map(body_of)) { return none }
  save
}

fn is_crushed(bodies: [Body]) -> Bool {
  grid = Grid(bodies)
  bodies.any(body => grid.touching(bodies, body).size > most_neighbors)
}

// This has to keep the claims above, so whatever the page saves can be read again.
pub fn Keepsake.of(pile: Pile) -> Keepsake {
  claim identical(result.water, pile.water)

  // The least change to a blob can make or break a touch, so each is kept to its last digit.
  claim every i, body in pile.bodies {
    if fits_in_save(body) { is_same_blob(body_of(result.blobs[i]), body) }
  }

  // A save that was written by hand may have left no ids to spare.
  needs_new_ids = pile.bodies.any(body => body.id >= id_limit)
  blobs = List.filled_by(pile.bodies.size, i => {
    kept(pile.bodies[i], if needs_new_ids { i } else { pile.bodies[i].id })
  })

  Keepsake { blobs, water: pile.water }
}

spec fn fits_in_save(body: Body) -> Bool {
  not is_deep_in_stone(body.at)
    and body.at.x <= largest_figure
    and -largest_figure <= body.at.y <= lowest
    and -largest_figure <= body.shape.tilt <= largest_figure
}

spec fn is_same_blob(now: Body, was: Body) -> Bool {
  identical(
    (now.at, now.radius, now.shape.tilt, now.shape.flatness),
    (was.at, was.radius, was.shape.tilt, was.shape.flatness),
  )
}

// A blob that's astray is moved, since a save that couldn't be read would lose the whole castle.
fn kept(body: Body, id: Id) -> KeptBlob {
  Vector { x, y } = clear_of_core(Vector {
    x: body.at.x.clamp(-largest_figure, largest_figure),
    y: body.at.y.clamp(-largest_figure, lowest),
  })

  KeptBlob {
    id,
    x,
    y,
    radius: body.radius,
    tilt: body.shape.tilt.clamp(-largest_figure, largest_figure),
    flatness: body.shape.flatness,
  }
}

pub fn Keepsake.pile(self) -> Pile {
  claim identical(result.water, @water) and result.bodies.size == @blobs.size
  claim every i, blob in @blobs { is_same_blob(result.bodies[i], body_of(blob)) }

  // Nothing that's read is tumbling, so all the set mud that's held is firm.
  claim every i, body in result.bodies {
    if @water.blobs[i].is_set and footing.is_held(body, result.bodies) { body.footing == :firm }
  }

  Pile.restored(@blobs.map(body_of), @water)
}

fn body_of(blob: KeptBlob) -> Body {
  shape = Shape { flatness: blob.flatness, tilt: blob.tilt }
  Body { id: blob.id, at: Vector { x: blob.x, y: blob.y }, radius: blob.radius, shape }
}

// A castle that's all firm comes back with the same blobs and water, and is all firm still.
pub proof fn stands_when_reopened(pile: Pile) {
  require every body in pile.bodies { body.footing == :firm and fits_in_save(body) }
  claim if reopened(pile) returns again {
    identical(again.water, pile.water) and every i, body in again.bodies {
      body.footing == :firm and is_same_blob(body, pile.bodies[i])
    }
  }

  if reopened(pile) returns again { footing.firms_again(pile.bodies, again.bodies) }
}

fn reopened(pile: Pile) -> Pile { Keepsake.of(pile).pile() }
