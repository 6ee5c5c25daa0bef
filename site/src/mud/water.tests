const buried = Exposure {}
const in_the_air = Exposure { air: bare }
const on_stone = Exposure { is_on_stone: true }

fn poured(amounts: [Runniness]) -> Water {
  var water = Water()
  for units in amounts { water.pour(units) }
  water
}

fn levels_of(water: Water) -> List<Int> { water.blobs.map(blob => Int(blob.units)) }

// One blob that has been left in the air until it's down to this level.
fn dried_to(level: Int) -> Water {
  var water = poured([600])
  while water.blobs[0].units > level { water.seep([], [in_the_air]) }
  water
}

fn beats_until_last_sets(take water: Water, links: [Link], exposures: [Exposure]) -> Int {
  var beats = 0
  while not water.blobs[water.blobs.size - 1].is_set {
    water.seep(links, exposures)
    beats += 1
  }

  beats
}

test "stone drains a blob, air dries it, and a buried one keeps its water" {
  var water = poured([600, 600, 600])
  water.seep([], [on_stone, in_the_air, buried])
  expect levels_of(water) == [582, 590, 600]
  expect (water.poured, water.in_mud(), water.drained, water.evaporated) == (1800, 1772, 18, 10)
}

test "a buried blob between one on stone and one in the air loses water only to them" {
  var water = poured([600, 600, 600])
  links = [Link { a: 0, b: 1 }, Link { a: 1, b: 2 }]
  water.seep(links, [on_stone, buried, in_the_air])
  expect levels_of(water) == [582, 600, 590]
  for _ in 0..30 { water.seep(links, [on_stone, buried, in_the_air]) }
  expect water.blobs[1].units < sets_at
}

test "a dry neighbor sets fresh mud several times sooner than the air does" {
  var pair = dried_to(0)
  pair.pour(650)
  on_dry_mud = beats_until_last_sets(pair, [Link { a: 0, b: 1 }], [in_the_air, in_the_air])
  alone = beats_until_last_sets(poured([650]), [], [in_the_air])
  expect on_dry_mud * 4 <= alone
}

test "soaked mud doesn't drink, but slurry sheds water into it all the same" {
  var water = poured([700, 500, 900, 500])
  water.seep([Link { a: 0, b: 1 }, Link { a: 2, b: 3 }], [buried; 4])
  expect levels_of(water) == [700, 500, 850, 550]
}

test "a set blob softens when a neighbor soaks it, and sets again when it has dried" {
  var water = dried_to(sets_at)
  expect water.blobs[0].is_set
  water.pour(saturated)
  for _ in 0..5 { water.seep([Link { a: 0, b: 1 }], [buried, buried]) }
  expect not water.blobs[0].is_set

  water.drain_blob(1)
  while water.blobs[0].units > sets_at {
    expect not water.blobs[0].is_set
    water.seep([], [in_the_air])
  }

  expect water.blobs[0].is_set
}

test "a spilled blob's water counts as drained" {
  var water = poured([500, 700, 900])
  water.drain_blob(1)
  expect levels_of(water) == [500, 900] and water.drained == 700
}

test "mud in the open dries out to the last unit" (units: Runniness) {
  var water = poured([units])
  for _ in 0..300 { water.seep([], [in_the_air]) }
  expect water.in_mud() == 0 and water.evaporated == units
}

test "seeping makes no blob wetter than the wettest was" (
  amounts: List<Runniness>,
  pairs: List<(u8, u8)>,
) {
  wettest = amounts.max() else return
  var water = poured(amounts)
  links = pairs.map(((a, b)) => Link { a: a % amounts.size, b: b % amounts.size })
  water.seep(links, List.filled(amounts.size, buried))
  expect water.blobs.all(blob => blob.units <= wettest) and water.in_mud() == amounts.sum()
}
