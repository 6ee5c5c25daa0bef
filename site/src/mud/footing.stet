// Works out what holds each set blob. Set blobs that touch are one piece, and a piece that touches
// stone is firm. So a spire whose foot is soaked comes loose, and can topple.
import ./body { Body, Footing }
import ./neighbors { Survey }
import ./water { Moisture }
import ../vector { Vector }

// A piece that's moving faster than this doesn't fuse with what it brushes past.
const tumbling_speed = 20.0

pub fn update(edit bodies: [Body], wetness: [Moisture], survey: Survey) {
  require bodies.size == wetness.size
  claim every i, moisture in wetness { (bodies[i].footing == :soft) == not moisture.is_set }
  claim every i, before in old bodies { bodies[i].id == before.id }

  for i, footing in find(bodies, wetness, survey) {
    if bodies[i].footing == footing { continue }
    bodies[i].footing = footing
    if footing == :firm { bodies[i].velocity = Vector {} }
  }
}

fn find(bodies: [Body], wetness: [Moisture], survey: Survey) -> List<Footing> {
  claim result.size == wetness.size
  claim every i, moisture in wetness { (result[i] == :soft) == not moisture.is_set }

  is_calm = find_calm(bodies)
  pieces = find_pieces(bodies, wetness, survey, is_calm)
  var is_firm = List.filled(bodies.size, false)
  for i, exposure in survey.exposures {
    if exposure.is_on_stone and is_calm[i] { is_firm[pieces[i]] = true }
  }

  List.filled_by(wetness.size, i => {
    if not wetness[i].is_set {
      :soft
    } else if is_firm[pieces[i]] {
      :firm
    } else {
      :loose(pieces[i])
    }
  })
}

// Says of each blob whether it's out of any tumbling piece.
fn find_calm(bodies: [Body]) -> List<Bool> {
  var tumbling = Set<Int>()
  for body in bodies {
    if body.footing is :loose(piece) and body.velocity.length() > tumbling_speed {
      tumbling.add(piece)
    }
  }

  bodies.map(body => not (body.footing is :loose(piece) and tumbling.has(piece)))
}

// Gives each blob the index of its piece's leader. A soft blob leads only itself.
fn find_pieces(bodies: [Body], wetness: [Moisture], survey: Survey, is_calm: [Bool]) -> List<Int> {
  var leaders = List.filled_by(bodies.size, i => Int(i))
  for link in survey.links {
    (a, b) = (link.a, link.b)
    if not wetness[a].is_set or not wetness[b].is_set { continue }
    if (is_calm[a] and is_calm[b]) or bodies[a].footing == bodies[b].footing {
      (first, second) = (leader_of(edit leaders, a), leader_of(edit leaders, b))
      leaders[max(first, second)] = min(first, second)
    }
  }

  // A leader always comes before its followers, so one pass finishes the job.
  for i in 0..leaders.size { leaders[i] = leaders[leaders[i]] }
  leaders
}

// This shortens the chain as it follows it.
fn leader_of(edit leaders: [Int], index: Int) -> Int {
  var at = index
  while leaders[at] != at {
    leaders[at] = leaders[leaders[at]]
    at = leaders[at]
  }

  at
}
