// Carve and Moisten, which rework the mud that's already there.
part of pile

pub const carve_reach = 12.0
pub const moisten_reach = 20.0

// Removes the blobs along a path, and returns them. Whatever only they held up comes loose.
pub fn Pile.carve(edit self, path: [Vector]) -> ignorable List<Body> {
  // Just the blobs in reach go, and their water is drained.
  claim identical(result, (old @bodies).filter(body => is_carved(body, path)))
  claim @bodies.size == old @bodies.size - result.size
  claim every was in old @bodies {
    is_carved(was, path) != any now in @bodies { now.id == was.id }
  }

  claim @water.poured == old @water.poured and @water.evaporated == old @water.evaporated
  claim if result.is_empty() { identical(self, old self) }

  // The others keep their places and their water.
  claim every j, now in @bodies {
    any i, was in old @bodies {
      footing.is_refooted(now, was) and @water.blobs[j] == (old @water).blobs[i]
    }
  }

  // Firm mud comes loose only if neither the stone nor firm mud holds it any more.
  claim every was in old @bodies {
    every now in @bodies {
      if now.id == was.id and was.footing == :firm { footing.is_kept(was, now, @bodies) }
    }
  }

  carved = @bodies.filter(body => is_carved(body, path))
  if carved.is_empty() { return carved }
  for index in reverse 0..@bodies.size {
    invariant every i in 0..index {
      identical(@bodies[i], (old @bodies)[i]) and @water.blobs[i] == (old @water).blobs[i]
    }

    invariant @bodies.size
      == old @bodies.size - (old @bodies)[index..].count(body => is_carved(body, path))
    invariant every j, now in @bodies {
      (j < index or not is_carved(now, path)) and any i, was in old @bodies {
        identical(now, was) and @water.blobs[j] == (old @water).blobs[i]
      }
    }

    invariant every was in old @bodies {
      is_carved(was, path) or any now in @bodies { identical(now, was) }
    }

    if not is_carved(@bodies[index], path) { continue }
    _ = @bodies.remove(index)
    @water.drain_blob(index)
  }

  footing.update(edit @bodies, @water.blobs, neighbors.survey(@bodies))
  carved
}

fn is_carved(body: Body, path: [Vector]) -> Bool { passes_within(path, carve_reach, body.at) }

// Gives a dose of water to the blobs round a point. Whatever only they held up comes loose if they
// soften.
pub fn Pile.moisten(edit self, point: Vector) {
  // Just the blobs in reach get a dose, and only what they take is poured.
  claim @bodies.size == old @bodies.size
  claim every i, was in old @bodies {
    if (was.at - point).length() <= moisten_reach and not was.is_trickling() {
      @water.blobs[i].is_dosed((old @water).blobs[i])
    } else {
      @water.blobs[i] == (old @water).blobs[i]
    }
  }

  claim @water.drained == old @water.drained and @water.evaporated == old @water.evaporated

  // No blob moves.
  claim every i, was in old @bodies { footing.is_refooted(@bodies[i], was) }
  claim footing.has_stayed_put(old @bodies, @bodies)

  if not @bodies.any(body => is_moistened(body, point)) { return }
  for index, body in @bodies {
    if is_moistened(body, point) { @water.moisten(index) }
  }

  footing.update(edit @bodies, @water.blobs, neighbors.survey(@bodies))
}

fn is_moistened(body: Body, point: Vector) -> Bool {
  (body.at - point).length() <= moisten_reach and not body.is_trickling()
}
