// The steps from the leaders' chains to the claims in footing.stet.
//
// To say that some blobs are joined, these say that there's no way to mark some of them and not the
// others, while giving the same mark to both ends of each link.
part of footing

// Following the leaders from any blob ends at its top.
spec fn leads_to(leaders: [Int], tops: [Int]) -> Bool {
  leaders.size == tops.size and every i, leader in leaders {
    0 <= leader <= i
      and 0 <= tops[i] <= i
      and tops[leader] == tops[i]
      and tops[tops[i]] == tops[i]
      and (leader == i) == (tops[i] == i)
  }
}

// Two blobs have the same piece exactly when links that fuse join them.
spec fn are_pieces(
  pieces: [Int],
  links: [Link],
  bodies: [Body],
  wetness: [Moisture],
  is_calm: [Bool],
) -> Bool {
  (every piece in pieces { 0 <= piece < pieces.size })
    and (every link in links {
      if fuses(link, bodies, wetness, is_calm) { pieces[link.a] == pieces[link.b] }
    })
    and every marks: List<Bool> {
      if marks.size == pieces.size and is_even(marks, links, bodies, wetness, is_calm) {
        every i, piece in pieces { marks[i] == marks[piece] }
      }
    }
}

spec fn is_even(
  marks: [Bool],
  links: [Link],
  bodies: [Body],
  wetness: [Moisture],
  is_calm: [Bool],
) -> Bool {
  every link in links {
    if fuses(link, bodies, wetness, is_calm) { marks[link.a] == marks[link.b] }
  }
}

// Links between firm blobs join each of them to one that's on the stone.
spec fn is_rooted(footings: [Footing], bodies: [Body], links: [Link]) -> Bool {
  every marks: List<Bool> {
    if marks.size == bodies.size and is_cut_off(marks, footings, bodies, links) {
      every i, footing in footings { not (footing == :firm and marks[i]) }
    }
  }
}

spec fn is_cut_off(marks: [Bool], footings: [Footing], bodies: [Body], links: [Link]) -> Bool {
  (every i, body in bodies {
    not (footings[i] == :firm and marks[i] and body.is_on_stone())
  })
    and every link in links {
      if footings[link.a] == :firm and footings[link.b] == :firm { marks[link.a] == marks[link.b] }
    }
}

// Firmness has spread from the stone through all the set mud that isn't tumbling.
spec fn has_firmness_spread(
  footings: [Footing],
  bodies: [Body],
  wetness: [Moisture],
  links: [Link],
) -> Bool {
  (every i, body in bodies {
    if can_be_firm(i, bodies, wetness) {
      footings[i] == :firm or not body.is_on_stone()
    } else {
      footings[i] != :firm
    }
  })
    and every link in links {
      if can_be_firm(link.a, bodies, wetness) and can_be_firm(link.b, bodies, wetness) {
        (footings[link.a] == :firm) == (footings[link.b] == :firm)
      }
    }
}

spec fn can_be_firm(i: Int, bodies: [Body], wetness: [Moisture]) -> Bool {
  wetness[i].is_set and not is_tumbling(bodies[i], bodies)
}

proof fn firm_pieces_are_right(
  footings: [Footing],
  pieces: [Int],
  bodies: [Body],
  wetness: [Moisture],
  survey: Survey,
  is_calm: [Bool],
) {
  require is_ready(bodies, wetness, survey)
  require footings.size == bodies.size, pieces.size == bodies.size, is_calm.size == bodies.size
  require every i, body in bodies { is_calm[i] == not is_tumbling(body, bodies) }
  require are_pieces(pieces, survey.links, bodies, wetness, is_calm)
  require every i, footing in footings {
    (footing == :firm)
      == (wetness[i].is_set and any j, exposure in survey.exposures {
        pieces[j] == pieces[i] and exposure.is_on_stone and is_calm[j]
      })
  }

  claim is_rooted(footings, bodies, survey.links)
  claim has_firmness_spread(footings, bodies, wetness, survey.links)

  // A piece is all set or all soft, and all calm or all tumbling.
  is_set = wetness.map(moisture => moisture.is_set)
  prove is_even(is_set, survey.links, bodies, wetness, is_calm)
  prove every i, piece in pieces { is_set[i] == is_set[piece] }
  prove is_even(is_calm, survey.links, bodies, wetness, is_calm)
  prove every i, piece in pieces { is_calm[i] == is_calm[piece] }

  prove every marks: List<Bool> {
    if marks.size == bodies.size and is_cut_off(marks, footings, bodies, survey.links) {
      every i, footing in footings { not (footing == :firm and marks[i]) }
    }
  } by {
    firm_marks = range_list(0, bodies.size).map(i => footings[i] == :firm and marks[i])
    prove is_even(firm_marks, survey.links, bodies, wetness, is_calm)
    prove every i, piece in pieces { firm_marks[i] == firm_marks[piece] }
  }
}

spec fn are_refooted(now: [Body], was: [Body], footings: [Footing]) -> Bool {
  now.size == was.size
    and footings.size == was.size
    and every i, body in now { body.footing == footings[i] and is_refooted(body, was[i]) }
}

proof fn rooted_is_grounded(was: [Body], now: [Body], footings: [Footing], survey: Survey) {
  require survey.is_of(was)
    and are_refooted(now, was, footings)
    and is_rooted(footings, was, survey.links)
  claim is_grounded(now)

  neighbors.links_go_both_ways(survey, was)
  prove every ids: List<Int> {
    if is_floating(ids, now) {
      every body in now { not (body.footing == :firm and ids.has(body.id)) }
    }
  } by {
    marks = now.map(body => ids.has(body.id))
    prove is_cut_off(marks, footings, was, survey.links)
  }
}

proof fn held_is_firm(
  was: [Body],
  now: [Body],
  footings: [Footing],
  wetness: [Moisture],
  survey: Survey,
) {
  require is_ready(was, wetness, survey) and are_refooted(now, was, footings)
  require has_firmness_spread(footings, was, wetness, survey.links)
  claim every i, body in was {
    if can_be_firm(i, was, wetness) and is_held(body, now) { footings[i] == :firm }
  }

  prove every i, body in was {
    every j, other in now {
      if can_be_firm(i, was, wetness) and other.footing == :firm and body.is_neighbor_of(other) {
        footings[i] == :firm
      }
    }
  } by {
    touch_is_mutual(body, was[j])
    prove can_be_firm(j, was, wetness)
    prove survey.links.has(Link { a: min(i, j), b: max(i, j) })
  }
}

// Mud that isn't firm can come, go or move without leaving any firm mud afloat.
pub proof fn stays_grounded(was: [Body], now: [Body]) {
  require is_grounded(was) and has_firm_mud_of(now, was) and has_firm_mud_of(was, now)
  claim is_grounded(now)
}

// If no firm blob has softened, any that had come loose would have been floating before.
pub proof fn only_softening_loosens(was: [Body], now: [Body]) {
  require is_grounded(was) and has_stayed_put(was, now) and now.all_distinct(body => body.id)
  claim has_softened(was, now) or has_firm_mud_of(now, was)

  if not has_softened(was, now) {
    loose = now.filter(body => body.footing is :loose(_)).map(body => body.id)
    prove every body in now { loose.has(body.id) == (body.footing is :loose(_)) }

    // None of them is held now, so before, they touched only each other.
    prove is_floating(loose, was)
  }
}

// A piece that's tumbling once the fallen blobs have gone was tumbling before.
pub proof fn spilling_stirs_nothing(was: [Body], rest: [Body], now: [Body]) {
  require has_firmed(rest, now) and was.all_distinct(body => body.id)
  require every body in rest {
    any before in was { identical(body, before) }
  }

  require every after in now {
    any body in rest { body.id == after.id }
  }

  claim has_firmed(was, now)

  prove every body in rest {
    if is_tumbling(body, rest) { is_tumbling(body, was) }
  }
}

// Blobs in the places of firm ones are all firm, since any others would have been floating before.
pub proof fn firms_again(was: [Body], now: [Body]) {
  require is_grounded(was) and was.all(body => body.footing == :firm) and now.size == was.size
  require was.all_distinct(body => body.id) and now.all_distinct(body => body.id)
  require every i, body in now {
    identical((body.at, body.radius), (was[i].at, was[i].radius))
      and (body.footing == :firm or not is_held(body, now))
  }

  claim every body in now { body.footing == :firm }

  others = range_list(0, was.size).filter(i => now[i].footing != :firm).map(i => was[i].id)
  prove every i, body in was { others.has(body.id) == (now[i].footing != :firm) }
}
