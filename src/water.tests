import ./units { max_depth, max_height, meter }

// Cells of 10 cm, at the longest step that they allow.
const steps_per_second = 200
const street = Physics.new(meter / 10, 1.0 / F64(steps_per_second))

fn Water.run(edit self, steps: Int) {
  for _ in 0..steps { @step(street) }
}

fn channel(ground: [Int], depths: [Int]) -> Water {
  Water.new(ground.size, 1, ground.map(it => Height(it)), depths.map(it => Depth(it)))
}

fn flat_channel(length: Size, depth_at: fn(Int) -> Int) -> Water {
  channel(List.filled(length, 0), List.filled_by(length, depth_at))
}

fn is_within(value: Int, expected: Int, tolerance: Int) -> Bool {
  (value - expected).abs() <= tolerance
}

test "a level pond doesn't stir, whatever its bed and islands" {
  ground = List.filled_by(30, i => Height(i * 7919 % 13 * 50_000))
  depths = ground.map(height => Depth(max(400_000 - height, 0)))
  var pond = Water.new(6, 5, ground, depths)
  pond.run(100)
  expect pond.depths == depths
  expect pond.x_motion.speeds.all(it => it == 0.0) and pond.y_motion.speeds.all(it => it == 0.0)
}

test "a burst dam follows Ritter's solution" {
  var water = flat_channel(200, i => if i < 80 { meter / 2 } else { 0 })
  water.run(2 * steps_per_second)

  // His solution has no friction, so it isn't compared near the front, which friction holds back.
  wave_speed = (9.81 * 0.5).sqrt()
  for cell in 45..110 {
    distance = (F64(cell) + 0.5 - 80.0) / 10.0
    exact = (2.0 * wave_speed - distance / 2.0).powi(2) / (9.0 * 9.81)
    expect (F64(water.depths[cell]) / F64(meter)).is_near(exact, 0.02)
  }
}

test "a low wave travels at the square root of gravity times depth" {
  var water = flat_channel(120, i => meter + max(10 - i, 0) * 1000)
  water.run(2 * steps_per_second)
  crest = water.depths.find_max_by(it => it) else panic("the channel has cells")
  expect is_within(crest, 62, 2)  // 3.13 meters a second
}

test "sloshing water finds its level" {
  var water = channel([0, 100_000, 0, 200_000, 0], [1_300_000, 0, 0, 0, 500_000])
  water.run(120 * steps_per_second)
  for cell, depth in water.depths { expect is_within(water.ground[cell] + depth, 420_000, 5) }
}

test "water level with a curb stays behind it, and a millimeter more spills over" {
  var level = channel([0, 0, 150_000, 0], [150_000, 150_000, 0, 0])
  level.run(15 * steps_per_second)
  expect level.depths == [150_000, 150_000, 0, 0]

  var above = channel([0, 0, 150_000, 0], [151_000, 151_000, 0, 0])
  above.run(15 * steps_per_second)
  expect above.depths[3] > 0
  expect above.depths[0] >= 150_000
}

test "the flow over a curb is within 12% of the formula for a broad weir" {
  head = each(10_000, 50_000, 300_000)
  ground = List.filled_by(300, i => if i < 200 { 0 } else if i < 203 { meter } else { -meter })
  var water = channel(ground, List.filled_by(300, i => if i < 200 { meter + head } else { 0 }))
  water.run(5 * steps_per_second)

  square_meters_per_second = F64(water.x_motion.flows[201] * steps_per_second) / F64(10 * meter)
  upstream = F64(water.depths[190] - meter) / F64(meter)

  // The formula has no friction. On the curb's 30 cm, that takes a sixth of the lowest head.
  depth = upstream * 2.0 / 3.0
  speed = square_meters_per_second / depth
  lost = 0.3 * (0.006 * speed * speed / depth + 3e-6 * speed / (depth * depth)) / 9.81
  formula = 1.705 * (upstream - lost).pow(1.5)
  expect (square_meters_per_second / formula).is_near(1.0, 0.12)
}

test "water doesn't leave by one edge and come back by the other" {
  wall = Height(meter)
  var water = Water.new(3, 2, [0, wall, 0, 0, wall, 0], [0, 0, 9000, 0, 0, 9000])
  water.run(50)
  expect water.depths == [0, 0, 9000, 0, 0, 9000]
}

test "a puddle on a peak runs off on all four sides, and no more than it held" {
  ground = List.filled_by(9, i => Height(if i == 4 { 100 * meter } else { 0 }))
  var water =
    Water.new(3, 3, ground, List.filled_by(9, i => Depth(if i == 4 { 90 * meter } else { 0 })))
  water.run(200)
  expect water.depths.sum(it => Int(it)) == 90 * meter
  expect water.depths[4] < meter / 10
  expect water.depths[1] == water.depths[3] and water.depths[3] == water.depths[7]
}

test "very deep water is stable" {
  depth = each(8 * meter, 500 * meter)
  depths = List.filled_by(64, i => Depth(depth + i * 7919 % 13 * 10_000))
  var water = Water.new(8, 8, List.filled(64, Height(0)), depths)
  water.run(60 * steps_per_second)
  for other in water.depths { expect is_within(other, water.depths[0], 1000) }
}

test "a full cell takes no more" {
  var water = channel([max_height, -max_height], [max_depth, max_depth - 1000])
  water.run(100)
  expect water.depths.sum(it => Int(it)) == 2 * max_depth - 1000
  expect water.depths[1] > max_depth - 4
}

test "a millimeter of rain runs off a gentle slope" {
  var water = channel(List.filled_by(20, i => max(10 - i, 0) * 2000), List.filled(20, 1000))
  water.run(120 * steps_per_second)

  // What's left is a viscous film that creeps from one cell down to the next. Solving for that
  // gives 0.32 mm at the top, and a thickness that grows with the cube root of the distance.
  for cell, depth in water.depths[..8] {
    expect (F64(depth) / (320.0 * F64(cell + 1).cbrt())).is_near(1.0, 0.1)
  }
}

test "the shortest ripples die away within two seconds" {
  var water = flat_channel(40, i => 300_000 + i % 2 * 20_000)
  water.run(2 * steps_per_second)
  for cell in 10..30 {
    expect is_within(2 * water.depths[cell], water.depths[cell - 1] + water.depths[cell + 1], 2000)
  }
}
