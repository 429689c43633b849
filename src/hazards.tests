import random
import ./helpers { boss_doing, model_passes_within }
import ./world { World }

type Pixel = Int where -60 <= it <= 300
type Radius = Int where 0 <= it <= 100

fn Hazards.hits_at(self, x: Int, y: Int) -> Bool {
  @hits(Stride { from: Point { x, y }, to: Point { x, y } })
}

test "the index agrees with testing every projectile" (
  discs: List<(Pixel, Pixel, Radius)>,
  player_size: Radius,
) {
  body = discs.map(((x, y, size)) => "launch spark(x: {x}, y: {y}, size: {size}) ").join("")
  fight = boss_doing("{body} vanish")
  world = World.new(fight, none).next(fight, none)
  hazards = Hazards.new(world.tracks, player_size * 1000)
  for y in 0..=240 by 12 {
    for x in 0..=240 by 12 {
      is_hit = discs.any(((cx, cy, size)) => {
        (cx - x).pow(2) + (cy - y).pow(2) <= (size + player_size).pow(2)
      })

      expect hazards.hits_at(x * 1000, y * 1000) == is_hit
    }
  }
}

test "the index agrees with the model when both move across many buckets" {
  var rng = random.new(1), hits = 0
  for _ in 0..5000 {
    (x, y, to_x, to_y) =
      (rng.below(60_000), rng.below(60_000), rng.below(60_000), rng.below(60_000))
    from = Point { x: rng.between(-60_000, 120_000), y: rng.between(-60_000, 120_000) }
    to = Point { x: rng.between(-60_000, 120_000), y: rng.between(-60_000, 120_000) }
    tracks = [Track { pattern: 0, size: 9000, from, to }]
    (gap_x, gap_y) = (from.x - x, from.y - y)
    is_hit = model_passes_within(10_000, gap_x, gap_y, to.x - to_x - gap_x, to.y - to_y - gap_y)
    player = Stride { from: Point { x, y }, to: Point { x: to_x, y: to_y } }
    expect Hazards.new(tracks, 1000).hits(player) == is_hit
    hits += Int(is_hit)
  }

  expect 200 < hits < 4800
}

test "a disc that only touches a bucket's edge is in that bucket" {
  fight = boss_doing("launch spark(x: 5.192, y: -3) launch spark(x: 5.192, y: 5) vanish")
  world = World.new(fight, none).next(fight, none)
  hazards = Hazards.new(world.tracks, 1000)
  expect hazards.hits_at(bucket_size, 5000) and not hazards.hits_at(bucket_size + 1, 5000)
  expect hazards.hits_at(5192, 0) and not hazards.hits_at(5192, 1)
}
