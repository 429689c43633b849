import ./helpers { boss_doing }
import ./world { World }

type Pixel = Int where -60 <= it <= 300
type Radius = Int where 0 <= it <= 100

test "the index agrees with testing every projectile" (
  discs: List<(Pixel, Pixel, Radius)>,
  player_size: Radius,
) {
  body = discs.map(((x, y, size)) => "launch spark(x: {x}, y: {y}, size: {size}) ").join("")
  fight = boss_doing("{body} vanish")
  hazards = Hazards.new(World.new(fight, none).next(fight, none).projectiles, player_size * 1000)
  for y in 0..=240 by 12 {
    for x in 0..=240 by 12 {
      is_hit = discs.any(((cx, cy, size)) => {
        (cx - x).pow(2) + (cy - y).pow(2) <= (size + player_size).pow(2)
      })

      expect hazards.hits(Point { x: x * 1000, y: y * 1000 }) == is_hit
    }
  }
}

test "a disc that only touches a bucket's edge is in that bucket" {
  fight = boss_doing("launch spark(x: 5, y: -3) launch spark(x: 5, y: 5) vanish")
  hazards = Hazards.new(World.new(fight, none).next(fight, none).projectiles, 1000)
  expect hazards.hits(Point { x: 8000, y: 5000 }) and not hazards.hits(Point { x: 8001, y: 5000 })
  expect hazards.hits(Point { x: 5000, y: 0 }) and not hazards.hits(Point { x: 5000, y: 1 })
}
