import random
import ./helpers { boss_doing, model_passes_within, run_to }

type Pixel = Int where -60 <= it <= 300
type Radius = Int where 0 <= it <= 100

fn Hazards.hits_at(self, x: Int, y: Int) -> Bool {
  @hits(Stride { from: Point { x, y }, to: Point { x, y } })
}

test "the index agrees with testing every projectile" (
  discs: List<(Pixel, Pixel, Radius)>,
  player_size: Radius,
) {
  body = discs.map(((x, y, size)) => "launch spark(x: {x}, y: {y}, size: {size}) ").join("")
  fight = boss_doing("{body} vanish")
  world = run_to(1, fight)
  hazards = Hazards.new(world.tracks, player_size * 1000)
  for y in 0..=240 by 12 {
    for x in 0..=240 by 12 {
      is_hit = discs.any(((cx, cy, size)) => {
        (cx - x).pow(2) + (cy - y).pow(2) <= (size + player_size).pow(2)
      })

      expect hazards.hits_at(x * 1000, y * 1000) == is_hit
    }
  }
}

test "the index agrees with the model when both move across many buckets" {
  var rng = random.new(1), hits = 0
  for _ in 0..5000 {
    (x, y, to_x, to_y) =
      (rng.below(60_000), rng.below(60_000), rng.below(60_000), rng.below(60_000))
    from = Point { x: rng.between(-60_000, 120_000), y: rng.between(-60_000, 120_000) }
    to = Point { x: rng.between(-60_000, 120_000), y: rng.between(-60_000, 120_000) }
    tracks = [Track { pattern: 0, size: 9000, from, to }]
    (gap_x, gap_y) = (from.x - x, from.y - y)
    is_hit = model_passes_within(10_000, gap_x, gap_y, to.x - to_x - gap_x, to.y - to_y - gap_y)
    player = Stride { from: Point { x, y }, to: Point { x: to_x, y: to_y } }
    expect Hazards.new(tracks, 1000).hits(player) == is_hit
    hits += Int(is_hit)
  }

  expect 200 < hits < 4800
}

test "a disc that only touches a bucket's edge is in that bucket" {
  fight = boss_doing("launch spark(x: 5.192, y: -3) launch spark(x: 5.192, y: 5) vanish")
  world = run_to(1, fight)
  hazards = Hazards.new(world.tracks, 1000)
  expect hazards.hits_at(bucket_size, 5000) and not hazards.hits_at(bucket_size + 1, 5000)
  expect hazards.hits_at(5192, 0) and not hazards.hits_at(5192, 1)
}

fn point_near(center: Point, spread: Int, edit rng: random.Rng) -> Point {
  Point { x: center.x + rng.between(-spread, spread), y: center.y + rng.between(-spread, spread) }
}

// Some of each crowd may be new. The player's strides are near its edge, where few tracks hit.
test "the index agrees with the model on a crowd, however tight it is" {
  (spread, size_spread, new_tenths) = (each(0, 2, 500, 9000, 30_000), each(0, 3000), each(0, 3, 10))
  var rng = random.new(spread), hits = 0
  (start, end) = (Point { x: 118_000, y: 119_000 }, Point { x: 120_000, y: 120_000 })
  tracks = List.filled_by(4000, _ => Track {
    pattern: 0,
    size: 2000 + rng.between(0, size_spread),
    from: if rng.below(10) < new_tenths { none } else { point_near(start, spread, edit rng) },
    to: point_near(end, spread, edit rng),
  })

  hazards = Hazards.new(tracks, 1000)
  expect hazards.bundles.size < tracks.size
  for _ in 0..200 {
    to = point_near(end, spread * 5 / 4 + 8000, edit rng)
    from = point_near(to, 2000, edit rng)
    is_hit = tracks.any(track => {
      (x, y) = (track.to.x - to.x, track.to.y - to.y)
      before = track.from else return model_passes_within(track.size + 1000, x, y, 0, 0)
      (back_x, back_y) = (before.x - from.x - x, before.y - from.y - y)
      model_passes_within(track.size + 1000, x, y, back_x, back_y)
    })

    expect hazards.hits(Stride { from, to }) == is_hit
    hits += Int(is_hit)
  }

  expect 10 < hits < 190
}

test "a crowd of the largest projectiles hits only where the nearest reaches" {
  size = 1_000_000_000_000
  tracks = List.filled_by(100, i => {
    center = Point { x: 5000 - size - i, y: 0 }
    Track { pattern: 0, size, from: center, to: center }
  })

  hazards = Hazards.new(tracks, 0)
  expect hazards.hits_at(5000, 0) and not hazards.hits_at(5001, 0)
}
