// An index of one frame's projectiles, for testing many points against them quickly.
import ./geometry { Point }
import ./number { NonNegative }
import ./projectile { Projectile }

const bucket_size = 8 * number.one
const buckets_across = geometry.field_size / bucket_size + 1

// The player is hit if their center is within `reach` of this center.
data Disc { center: Point, reach: Size }

// Each bucket is a square of the field, and lists every disc that might reach into it.
pub type Hazards { buckets: List<List<Disc>> }
  claim @buckets.size == buckets_across * buckets_across

spec fn reaches(center: Point, reach: Int, point: Point) -> Bool {
  (dx, dy) = (point.x - center.x, point.y - center.y)
  dx * dx + dy * dy <= reach * reach
}

spec fn bucket_of(point: Point) -> Int {
  point.y / bucket_size * buckets_across + point.x / bucket_size
}

spec fn disc_of(projectile: Projectile, player_size: NonNegative) -> Disc {
  Disc { center: projectile.position, reach: projectile.size + player_size }
}

// Whether the disc is in the bucket of every point that it reaches.
spec fn is_indexed(disc: Disc, buckets: [List<Disc>]) -> Bool {
  every point: Point {
    if point.is_on_field() and reaches(disc.center, disc.reach, point) {
      bucket_of(point) < buckets.size and buckets[bucket_of(point)].has(disc)
    }
  }
}

pub fn Hazards.new(projectiles: [Projectile], player_size: NonNegative) -> Hazards {
  // The index gives the same answer as testing every projectile.
  claim every point: Point {
    if point.is_on_field() {
      result.hits(point)
        == any each in projectiles { reaches(each.position, each.size + player_size, point) }
    }
  }

  var buckets = List.filled(buckets_across * buckets_across, List<Disc>())
  for at, each in projectiles {
    // No projectile is missed, and no disc is made up.
    invariant every earlier in projectiles[..at] {
      is_indexed(disc_of(earlier, player_size), buckets)
    }

    invariant every bucket in buckets {
      every disc in bucket {
        any source in projectiles { disc == disc_of(source, player_size) }
      }
    }

    add(edit buckets, Disc { center: each.position, reach: each.size + player_size })
  }

  Hazards { buckets }
}

// Whether every bucket has kept its discs, and has gained none but this one.
spec fn only_adds(before: [List<Disc>], after: [List<Disc>], disc: Disc) -> Bool {
  after.size == before.size and every i in 0..after.size {
    (every each in before[i] { after[i].has(each) })
      and (every each in after[i] { each == disc or before[i].has(each) })
  }
}

inline fn add(edit buckets: List<List<Disc>>, disc: Disc) {
  proved require buckets.size == buckets_across * buckets_across
  claim only_adds(old buckets, buckets, disc)
  claim is_indexed(disc, buckets)

  (left, right) = span(disc.center.x, disc.reach)
  (top, bottom) = span(disc.center.y, disc.reach)
  prove every point: Point {
    if point.is_on_field() and reaches(disc.center, disc.reach, point) {
      left <= point.x / bucket_size <= right and top <= point.y / bucket_size <= bottom
    }
  } by {
    inside_square(disc.center, disc.reach, point)
  }

  for row in top..=bottom {
    invariant every i in 0..buckets.size {
      if top <= i / buckets_across < row and left <= i % buckets_across <= right {
        buckets[i].has(disc)
      }
    }

    for column in left..=right {
      invariant every i in 0..buckets.size {
        if top <= i / buckets_across
            and i < row * buckets_across + column
            and left <= i % buckets_across <= right {
          buckets[i].has(disc)
        }
      }

      buckets[row * buckets_across + column].push(disc)
    }
  }
}

// Returns the first and last bucket that a disc covers along one axis. If it's off the field, the
// first is above the last.
fn span(center: Int, reach: Int) -> (Int, Int) {
  first = (center - reach).floor_div(bucket_size)
  last = (center + reach).floor_div(bucket_size)
  (max(first, 0), min(last, buckets_across - 1))
}

pub fn Hazards.hits(self, point: Point) -> Bool {
  require point.is_on_field()

  bucket = @buckets[point.y / bucket_size * buckets_across + point.x / bucket_size]
  bucket.any(disc => disc.center.is_within(disc.reach, point))
}

proof fn inside_square(center: Point, reach: Int, point: Point) {
  claim if reach >= 0 and reaches(center, reach, point) {
    (point.x - center.x).abs() <= reach and (point.y - center.y).abs() <= reach
  }
}
