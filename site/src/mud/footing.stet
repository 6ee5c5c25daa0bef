// Works out what holds each set blob. Set blobs that touch are one piece, and a piece that touches
// stone is firm. So a spire whose foot is soaked comes loose, and can topple.
import ./body { Body, Footing, touch_is_mutual }
import ./neighbors { Survey }
import ./water { Link, Moisture }
import ../vector { Vector }

part proofs/footing

// A piece that's moving faster than this doesn't fuse with what it brushes past.
const tumbling_speed = 20.0

// Every firm blob is joined to the stone by firm mud, which is to say that no group of them floats.
pub spec fn is_grounded(bodies: [Body]) -> Bool {
  every ids: List<Int> {
    if is_floating(ids, bodies) {
      every body in bodies { not (body.footing == :firm and ids.has(body.id)) }
    }
  }
}

// Whether the firm blobs that have these ids touch neither the stone nor any other firm blob.
pub spec fn is_floating(ids: [Int], bodies: [Body]) -> Bool {
  every body in bodies {
    if body.footing == :firm and ids.has(body.id) {
      not body.is_on_stone() and every other in bodies {
        if other.footing == :firm and body.touches(other) { ids.has(other.id) }
      }
    }
  }
}

// Whether each firm blob in `others` is in `bodies` too, just as it is.
pub spec fn has_firm_mud_of(bodies: [Body], others: [Body]) -> Bool {
  every other in others {
    if other.footing == :firm {
      any body in bodies { identical(body, other) }
    }
  }
}

// Whether a blob is on the stone, or touches one of these that's firm.
pub spec fn is_held(body: Body, bodies: [Body]) -> Bool {
  body.is_on_stone()
    or any other in bodies { other.footing == :firm and body.is_neighbor_of(other) }
}

// Each firm blob is still just as it was, unless it has softened, or nothing holds it any more.
pub spec fn has_stayed_put(was: [Body], now: [Body]) -> Bool {
  every before in was {
    if before.footing == :firm {
      any after in now { after.id == before.id and is_kept(before, after, now) }
    }
  }
}

pub spec fn is_kept(before: Body, after: Body, bodies: [Body]) -> Bool {
  match after.footing {
    :firm => identical(after, before)
    :soft => true
    :loose(_) => not is_held(before, bodies)
  }
}

// No blob is left loose where the stone or firm mud held it, unless its piece was tumbling.
pub spec fn has_firmed(was: [Body], now: [Body]) -> Bool {
  every before in was {
    every after in now {
      if after.id == before.id and after.footing is :loose(_) {
        not is_held(before, now) or is_tumbling(before, was)
      }
    }
  }
}

// Whether some blob that was firm is now soft.
pub spec fn has_softened(was: [Body], now: [Body]) -> Bool {
  any before in was {
    before.footing == :firm
      and any after in now { after.id == before.id and after.footing == :soft }
  }
}

pub spec fn is_tumbling(body: Body, bodies: [Body]) -> Bool {
  body.footing is :loose(_) and any other in bodies {
    other.footing == body.footing and other.velocity.length() > tumbling_speed
  }
}

// The survey is of these blobs, and none has set while it was still trickling.
pub spec fn is_ready(bodies: [Body], wetness: [Moisture], survey: Survey) -> Bool {
  bodies.size == wetness.size
    and survey.is_of(bodies)
    and every i, body in bodies { not (wetness[i].is_set and body.is_trickling()) }
}

// A blob's footing may have changed, and its speed with it, but nothing else has.
pub spec fn is_refooted(now: Body, was: Body) -> Bool {
  identical(now, Body { ..was, footing: now.footing, velocity: now.velocity })
    and (now.footing != was.footing or identical(now, was))
}

pub fn update(edit bodies: [Body], wetness: [Moisture], survey: Survey) {
  proved require is_ready(bodies, wetness, survey)
  claim every i, moisture in wetness { (bodies[i].footing == :soft) == not moisture.is_set }
  claim is_grounded(bodies)

  // Set mud that's held is firm, unless it's tumbling past.
  claim every i, before in old bodies {
    if wetness[i].is_set and is_held(before, bodies) and not is_tumbling(before, old bodies) {
      bodies[i].footing == :firm
    }
  }

  claim every i, before in old bodies { is_refooted(bodies[i], before) }

  // Only mud that has just become firm loses its speed.
  claim every i, before in old bodies {
    has_firmed_now = bodies[i].footing == :firm and before.footing != :firm
    identical(bodies[i].velocity, if has_firmed_now { Vector {} } else { before.velocity })
  }

  footings = find(bodies, wetness, survey)
  for i, footing in footings {
    if bodies[i].footing == footing { continue }
    bodies[i].footing = footing
    if footing == :firm { bodies[i].velocity = Vector {} }
  }

  proof rooted_is_grounded(old bodies, bodies, footings, survey)
  proof held_is_firm(old bodies, bodies, footings, wetness, survey)
}

fn find(bodies: [Body], wetness: [Moisture], survey: Survey) -> List<Footing> {
  proved require is_ready(bodies, wetness, survey)
  claim result.size == wetness.size
  claim every i, moisture in wetness { (result[i] == :soft) == not moisture.is_set }

  claim is_rooted(result, bodies, survey.links)
    and has_firmness_spread(result, bodies, wetness, survey.links)

  is_calm = find_calm(bodies)
  pieces = find_pieces(bodies, wetness, survey, is_calm)
  var is_firm = List.filled(bodies.size, false)
  for i, exposure in survey.exposures {
    invariant every piece, is_so in is_firm {
      is_so == any j in 0..i {
        pieces[j] == piece and survey.exposures[j].is_on_stone and is_calm[j]
      }
    }

    if exposure.is_on_stone and is_calm[i] { is_firm[pieces[i]] = true }
  }

  footings = List<Footing>.filled_by(wetness.size, i => {
    if not wetness[i].is_set {
      :soft
    } else if is_firm[pieces[i]] {
      :firm
    } else {
      :loose(pieces[i])
    }
  })

  proof firm_pieces_are_right(footings, pieces, bodies, wetness, survey, is_calm)
  footings
}

// Says of each blob whether it's out of any tumbling piece.
fn find_calm(bodies: [Body]) -> List<Bool> {
  claim result.size == bodies.size
  claim every i, body in bodies { result[i] == not is_tumbling(body, bodies) }

  var tumbling = Set<Int>()
  for at, body in bodies {
    invariant every piece: Int {
      tumbling.has(piece) == any other in bodies[..at] {
        other.footing == :loose(piece) and other.velocity.length() > tumbling_speed
      }
    }

    if body.footing is :loose(piece) and body.velocity.length() > tumbling_speed {
      tumbling.add(piece)
    }
  }

  bodies.map(body => not (body.footing is :loose(piece) and tumbling.has(piece)))
}

// Gives each blob the index of its piece's leader. A soft blob leads only itself.
fn find_pieces(bodies: [Body], wetness: [Moisture], survey: Survey, is_calm: [Bool]) -> List<Int> {
  proved require wetness.size == bodies.size and is_calm.size == bodies.size
  proved require every link in survey.links { link.a < link.b < bodies.size }
  claim result.size == bodies.size
  claim are_pieces(result, survey.links, bodies, wetness, is_calm)

  var leaders = List.filled_by(bodies.size, i => Int(i))
  spec var tops = leaders
  for at, link in survey.links {
    invariant leaders.size == bodies.size and leads_to(leaders, tops)
    invariant are_pieces(tops, survey.links[..at], bodies, wetness, is_calm)

    if not fuses(link, bodies, wetness, is_calm) { continue }
    first = leader_of(edit leaders, link.a, proof_only(tops))
    second = leader_of(edit leaders, link.b, proof_only(tops))
    leaders[max(first, second)] = min(first, second)
    spec tops = tops.map(top => if top == max(first, second) { min(first, second) } else { top })
  }

  // A leader always comes before its followers, so one pass finishes the job.
  for i in 0..leaders.size {
    invariant leads_to(leaders, tops) and every j in 0..i { leaders[j] == tops[j] }

    leaders[i] = leaders[leaders[i]]
  }

  leaders
}

fn fuses(link: Link, bodies: [Body], wetness: [Moisture], is_calm: [Bool]) -> Bool {
  (a, b) = (link.a, link.b)
  wetness[a].is_set
    and wetness[b].is_set
    and ((is_calm[a] and is_calm[b]) or bodies[a].footing == bodies[b].footing)
}

// This shortens the chain as it follows it. `tops` says where each chain ends.
fn leader_of(edit leaders: [Int], index: Int, tops: ProofOnly<List<Int>>) -> Int {
  proved require leads_to(leaders, tops)
  claim leads_to(leaders, tops) and 0 <= index < tops.size and result == tops[index]

  var at = index
  while leaders[at] != at {
    invariant at == index
      or (0 <= index < tops.size and 0 <= at < tops.size and tops[at] == tops[index])

    leaders[at] = leaders[leaders[at]]
    at = leaders[at]
  }

  at
}
