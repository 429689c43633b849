// An index of one frame's projectiles, for testing many points against them quickly.
import ./geometry { Point }
import ./number { NonNegative }
import ./projectile { Projectile }

const bucket_size = 8 * number.one
const buckets_across = geometry.field_size / bucket_size + 1

// The player is hit if their center is within `reach` of this center.
data Disc { center: Point, reach: Int }

// Each bucket is a square of the field, and lists every disc that might reach into it.
pub type Hazards { buckets: List<List<Disc>> }

pub fn Hazards.new(projectiles: [Projectile], player_size: NonNegative) -> Hazards {
  var buckets = List.filled(buckets_across * buckets_across, List<Disc>())
  for each in projectiles {
    disc = Disc { center: each.position, reach: each.size + player_size }
    (left, right) = span(disc.center.x, disc.reach)
    (top, bottom) = span(disc.center.y, disc.reach)
    for row in top..=bottom {
      for column in left..=right { buckets[row * buckets_across + column].push(disc) }
    }
  }

  Hazards { buckets }
}

// Returns the first and last bucket that a disc covers along one axis. If it's off the field, the
// first is above the last.
fn span(center: Int, reach: Int) -> (Int, Int) {
  first = (center - reach).floor_div(bucket_size)
  last = (center + reach).floor_div(bucket_size)
  (max(first, 0), min(last, buckets_across - 1))
}

pub fn Hazards.hits(self, point: Point) -> Bool {
  require point.is_on_field()

  bucket = @buckets[point.y / bucket_size * buckets_across + point.x / bucket_size]
  bucket.any(disc => disc.center.is_within(disc.reach, point))
}
