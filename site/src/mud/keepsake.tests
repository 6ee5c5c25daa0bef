import ./building { dribble, rest }

test "a castle reads back with the same water, and its set mud still firm" {
  var pile = Pile()
  dribble(edit pile, 450.0, 80, 700, 5)
  rest(edit pile, 1)
  var restored = json.decode<Keepsake>(json.encode(Keepsake.of(pile))).pile()
  expect restored.water == pile.water and 0 < pile.water.soft_count() < 80
  for i, body in pile.bodies {
    expect (restored.bodies[i].at - body.at).length() < 0.01
    expect (restored.bodies[i].footing == :firm) == (body.footing == :firm)
  }

  restored.drip(Vector { x: 200.0, y: 200.0 }, Vector {}, 600)
  expect restored.bodies[80].id == 80
}

test "each blob reads back with its own id, size, tilt and flatness" {
  var pile = Pile()

  // The first blob misses the ledge, so that no blob's id is its index.
  pile.drip(Vector { x: 860.0, y: 500.0 }, Vector {}, 600)
  dribble(edit pile, 450.0, 60, 700, 5)
  expect pile.bodies[0].id == 1 and pile.bodies.any(body => 0.1 < body.shape.flatness < 0.9)
  expect pile.bodies.any(body => body.shape.tilt < -0.5)
  expect pile.bodies.any(body => body.shape.tilt > 0.5)

  restored = json.decode<Keepsake>(json.encode(Keepsake.of(pile))).pile()
  for i, body in pile.bodies {
    again = restored.bodies[i]
    expect again.id == body.id and again.radius.is_near(body.radius, 0.006)
    expect again.shape.tilt.is_near(body.shape.tilt, 0.006)
    expect again.shape.flatness.is_near(body.shape.flatness, 0.006)
  }
}

const one_blob = """
  \{"blobs":[\{"id":0,"x":300,"y":485,"radius":5,"tilt":0,"flatness":1}],
  "water":\{"blobs":[\{"units":100,"is_set":true}],"poured":600,"drained":200,"evaporated":300}}
  """

test "a save that breaks a rule can't be read" {
  (good, bad) = each(
    (`"poured":600`, `"poured":601`),
    (`"is_set":true`, `"is_set":false`),
    (`"radius":5`, `"radius":50`),
    (`{"units":100,"is_set":true}`, `{"units":100,"is_set":true},{"units":0,"is_set":true}`),
  )

  expect json.try_decode<Keepsake>(one_blob) is not none
  expect json.try_decode<Keepsake>(one_blob.replace(good, bad)) is none
}
