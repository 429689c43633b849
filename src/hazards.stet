// An index of one frame's tracks, for testing many of the player's strides against them quickly.
import ./bundle { Bundle }
import ./geometry { Point }
import ./number { NonNegative }
import ./stride { Stride }
import ./track { Track }

// This is about 8 pixels. The search divides by it all the time, so it's a power of two. It
// needn't agree with the squares that bundle.stet counts crowds in.
const bucket_size = 8192
const buckets_across = geometry.field_size / bucket_size + 1

// Each bucket is a square of the field, and lists the position in `bundles` of every one that
// might hit a player who's in it.
pub type Hazards {
  pub readonly tracks: [Track],
  pub readonly player_size: NonNegative,
  bundles: List<Bundle>,
  buckets: List<List<u32>>,
}
  claim bundle.stand_for(@bundles, @tracks)
  claim @buckets.size == buckets_across * buckets_across
  claim every at, each in @bundles { is_listed(at, area_of(each.outline, @player_size), @buckets) }

// A block of buckets, which includes its last row and column.
data Area { left: Int, right: Int, top: Int, bottom: Int }

// Returns the buckets that a track might reach into. If it's off the field, the area is empty.
fn area_of(track: Track, player_size: NonNegative) -> Area {
  Stride { from, to } = track.path()
  reach = track.size + player_size
  Area {
    left: max((min(from.x, to.x) - reach).floor_div(bucket_size), 0),
    right: min((max(from.x, to.x) + reach).floor_div(bucket_size), buckets_across - 1),
    top: max((min(from.y, to.y) - reach).floor_div(bucket_size), 0),
    bottom: min((max(from.y, to.y) + reach).floor_div(bucket_size), buckets_across - 1),
  }
}

// Returns the buckets that a stride on the field might pass through.
inline fn area_under(player: Stride) -> Area {
  Stride { from, to } = player
  Area {
    left: min(from.x, to.x) / bucket_size,
    right: max(from.x, to.x) / bucket_size,
    top: min(from.y, to.y) / bucket_size,
    bottom: max(from.y, to.y) / bucket_size,
  }
}

// The row and column where two areas begin to overlap, if they do.
spec fn Area.first_shared(self, other: Area) -> (Int, Int) {
  (max(@top, other.top), max(@left, other.left))
}

spec fn Area.has(self, bucket: Int) -> Bool {
  @top <= bucket / buckets_across <= @bottom and @left <= bucket % buckets_across <= @right
}

spec fn is_listed(at: Int, area: Area, buckets: [List<u32>]) -> Bool {
  every i in 0..buckets.size {
    if area.has(i) {
      any entry in buckets[i] { entry == at }
    }
  }
}

pub fn Hazards.new(tracks: [Track], player_size: NonNegative) -> Hazards {
  claim result.tracks == tracks and result.player_size == player_size

  bundles = bundle.gather(tracks)
  var buckets = List.filled(buckets_across * buckets_across, List<u32>())
  for at, each in bundles {
    add(edit buckets, u32(at), area_of(each.outline, player_size))
  }

  Hazards { tracks, player_size, bundles, buckets }
}

inline fn add(edit buckets: List<List<u32>>, entry: u32, area: Area) {
  for row in area.top..=area.bottom {
    for column in area.left..=area.right { buckets[row * buckets_across + column].push(entry) }
  }
}

pub inline fn Hazards.hits(self, player: Stride) -> Bool {
  require player.from.is_on_field(), player.to.is_on_field()

  // The index gives the same answer as testing every track.
  claim result == any track in @tracks { track.meets(player, @player_size) }

  area = area_under(player)

  // A bundle that meets the player is listed in one of those buckets.
  prove every each in @bundles {
    if each.meets(player, @player_size) {
      (row, column) = area.first_shared(area_of(each.outline, @player_size))
      area.top <= row <= area.bottom
        and area.left <= column <= area.right
        and not @is_clear(row, column, player)
    }
  } by {
    shares_a_bucket(each.outline, @player_size, player)
  }

  // Most strides stay in one bucket, and are much quicker without the loops.
  if area.left == area.right and area.top == area.bottom {
    return @hits_in(area.top, area.left, player)
  }

  for row in area.top..area.bottom + 1 {
    invariant every r in area.top..row {
      every c in area.left..=area.right { @is_clear(r, c, player) }
    }

    for column in area.left..area.right + 1 {
      invariant every c in area.left..column { @is_clear(row, c, player) }

      if @hits_in(row, column, player) { return true }
    }
  }

  false
}

// Whether the player meets none of the bundles that might reach into this bucket.
spec fn Hazards.is_clear(self, row: Int, column: Int, player: Stride) -> Bool {
  opaque

  every each in @bundles {
    if area_of(each.outline, @player_size).has(row * buckets_across + column) {
      not each.meets(player, @player_size)
    }
  }
}

inline fn Hazards.hits_in(self, row: Int, column: Int, player: Stride) -> Bool {
  claim if result {
    any each in @bundles { each.meets(player, @player_size) }
  }

  claim result or @is_clear(row, column, player)

  @buckets[row * buckets_across + column].any(at => @bundles[at].touches(player, @player_size))
}

proof fn shares_a_bucket(track: Track, player_size: NonNegative, player: Stride) {
  require player.from.is_on_field(), player.to.is_on_field()

  spec reached = area_of(track, player_size)
  spec under = area_under(player)
  claim if track.meets(player, player_size) {
    (row, column) = under.first_shared(reached)
    0 <= row <= min(under.bottom, reached.bottom) < buckets_across
      and 0 <= column <= min(under.right, reached.right) < buckets_across
      and reached.has(row * buckets_across + column)
  }

  swept = track.path()
  stride.boxes_meet_too(swept, track.size + player_size, player)
  prove if track.meets(player, player_size) { swept.boxes_meet(track.size + player_size, player) }
}
