import shading { vec2 }
import ./sketch { cell, gateway, great_gateway, rectangle, sandstone, wall }
import ./wind { even }

fn weather_for(edit land: Landscape, rounds: Int, breeze: F32) {
  var wind = Wind()
  for _ in 0..rounds {
    wind.step(0.1, breeze)
    land.weather(wind, grid.layer<F32>(0))
    land.step(0.1, wind)
  }
}

test "nothing wears away in still air" {
  var land = Landscape(gateway())
  weather_for(edit land, 10, 0)
  expect land.tally() == Tally { standing: 1080 * 16, loose: 0, departed: 0 }
}

test "wind turns rock into loose sand and carries some off, and every grain is counted" {
  var land = Landscape(gateway())
  weather_for(edit land, 150, 40)
  Tally { standing, loose, departed } = land.tally()
  expect loose > 100 and departed > 100 and standing + loose + departed == 1080 * 16
}

test "a pillar that carries a cap outlasts a bare one beside it" {
  var drawn = sandstone(rectangle(60, 0, 8, 20) + rectangle(100, 0, 8, 20))
  drawn.lay(rectangle(89, 20, 30, 15), :caprock)
  var land = Landscape(drawn)
  weather_for(edit land, 60, 25)
  bare = rectangle(60, 0, 8, 20).sum(place => land.rock.standing[place])
  loaded = rectangle(100, 0, 8, 20).sum(place => land.rock.standing[place])
  expect loaded > 2 * bare
}

test "one notch through a leg brings a gateway down" {
  var land = Landscape(gateway())
  land.smash(grid.cells_near(vec2(104, 10), 5))
  weather_for(edit land, 3, 0)
  expect land.rock.standing[cell(130, 35)] == 0 and land.tally().loose > 600 * 16
}

test "the weather goes by the loads that there are after a cut, and not those before it" {
  var land = Landscape(sandstone(rectangle(100, 0, 9, 40)))
  land.update_load()
  land.smash(rectangle(100, 10, 3, 1) + rectangle(106, 10, 3, 1))
  weather_for(edit land, 1, 0)
  expect land.load.squeezes[cell(104, 10)] > 70
}

test "on an evenly wet wall, a slack grain loosens no later than a loaded one" {
  var land = Landscape(wall())
  (slack, loaded) = (cell(196, 55), cell(196, 37))
  expect (land.load.squeezes[slack], land.load.squeezes[loaded]) == (5, 22)

  for _ in 0..30 {
    land.weather(Wind(), grid.layer<F32>(0.25))
    expect land.rock.standing[slack] < 16 or land.rock.standing[loaded] == 16
  }

  expect land.rock.standing[loaded] < 16
}

test "all of a wall's face takes the same weather, from even rain or from an even wind" {
  (wet, blowing) = each((F32(0.25), vec2(0, 0)), (F32(0), vec2(13.7, 2.9)))
  var land = Landscape(wall())
  land.weather(even(blowing), grid.layer(wet))
  taken = Set.of(rectangle(61, 1, 138, 58).map(place => land.rock.wear[place]))
  expect taken.size == 1 and not taken.has(0)
}

type Left = Int where 1 <= it <= 215
type Tall = Int where 20 <= it <= 60
type Tenths = Int where 0 <= it <= 10
type Speed = Int where 0 <= it <= 95

// The claims cover one round. This runs many, and so shows that real walls have grains that are
// alike. It follows those of a flat face for as long as they and their neighbors are all there.
test "of the equally exposed grains of any wall, the less loaded loosen first" (
  kind: stone.Stone,
  left: Left,
  tall: Tall,
  wet: Tenths,
  speed: Speed,
) {
  set_time_limit(2m)
  var drawn = Block {}
  drawn.lay(rectangle(left, 0, 40, tall), kind)
  var land = Landscape(drawn), face = rectangle(left + 1, 1, 38, tall - 2)
  for _ in 0..16 {
    land.weather(even(vec2(F32(speed), 0)), grid.layer(F32(wet) / 10))
    (standing, loads) = (land.rock.standing, land.load.squeezes)
    (gone, left_over) =
      (face.filter(at => standing[at] < 16), face.filter(at => standing[at] == 16))
    expect Set.of(left_over.map(at => land.rock.wear[at])).size <= 1
    if gone.map(at => loads[at]).max() is some(most) {
      expect left_over.all(at => loads[at] > most)
    }

    face = left_over.filter(at => grid.neighbors(at).all(next => standing[next] == 16))
  }
}

type Neck = Int where 1 <= it <= 16
type Reach = Int where 0 <= it <= 5
type Drop = Int where 1 <= it <= 30

// All of the piece's weight has to go up through the one cell, so its pull needs no estimate. This
// counts in halves of a sandstone grain's weight.
test "a piece that hangs from one cell falls just when it pulls that at 120 or more" (
  neck: Neck,
  neck_kind: stone.Stone,
  kind: stone.Stone,
  reach: Reach,
  drop: Drop,
  is_drawing: Bool,
) {
  set_time_limit(2m)
  piece = rectangle(128 - reach, 79 - drop, 2 * reach + 1, drop)
  var drawn = great_gateway()
  drawn.lay([cell(128, 79)], neck_kind, neck)
  drawn.lay(piece, kind)
  var land = Landscape(drawn)

  // A heavy piece pulls too hard on the lintel just above its neck as well.
  torn_above = rectangle(68, 80, 120, 30).count(at => land.load.pulls[at] >= 120)
  for _ in 0..3 { land.weather(Wind(), grid.layer<F32>(0), is_drawing) }

  weight = piece.size * 16 * halves_in(kind) + neck * halves_in(neck_kind)
  loose = if weight >= 240 * neck { (piece.size + torn_above) * 16 + neck } else { 0 }
  expect land.tally() == Tally { standing: drawn.grains.sum() - loose, loose, departed: 0 }
}

fn halves_in(kind: stone.Stone) -> Int {
  if kind == :caprock { 3 } else { 2 }
}

test "a pull of exactly 120 snaps a cell, and one grain less doesn't" {
  (neck, short) = (each(1, 2, 5), each(0, 1))
  var drawn = great_gateway()
  drawn.lay([cell(128, 79)], :sandstone, neck)

  // The rows are three wide, so that the weight is shared out on its way up.
  var left = 119 * neck - short
  for at in rectangle(127, 59, 3, 20).reversed() {
    drawn.lay([at], :sandstone, min(left, 16))
    left -= min(left, 16)
  }

  var land = Landscape(drawn)
  weather_for(edit land, 3, 0)
  expect land.tally().loose == (if short == 0 { 120 * neck } else { 0 })
}

test "a landscape that's packed comes back just as it was, though it shares with earlier ones" {
  var land = Landscape(gateway()), kept = List<(PackedLandscape, Landscape)>()
  for round in 0..12 {
    if round == 4 { land.smash(grid.cells_near(vec2(104, 10), 5)) }
    if round % 2 == 0 { land.update_load() }
    kept.push((land.packed(kept.last()?.0), land))
    weather_for(edit land, 2, 40)
  }

  expect land.rubble.boulders.size > 0 and land.sand.flying.size > 0 and land.sand.heaps.total() > 0
  for (packed, as_it_was) in kept { expect packed.unpacked() == as_it_was }
}
