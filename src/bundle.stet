// Wraps up tracks that are close together, so that one test can show that they all miss the player.
import ./geometry { Point }
import ./number { NonNegative }
import ./stride { Stride }
import ./track { Track }

// It's as quick to test this many tracks one by one.
const few = 16

// Crowds are found by counting the tracks that end in each square of about 8 pixels. Squares that
// are far enough apart share a count, which only costs time. These squares have nothing to do with
// the index's buckets, and either size can be tuned alone. Each is a power of two, to divide
// quickly.
const square_size = 8192
const squares_across = 64

// Tracks that stray further than this from their middle are more than one crowd.
const widest_gap = 2 * square_size

// A Track has to name a pattern, but an outline isn't any projectile's. Nothing reads this, since
// the search only asks whether the player is hit, and never by what.
const outline_pattern = 0

// With no parts, `outline` is a projectile's own track. Otherwise it's the track of a disc that's
// large enough to cover all the parts, at every moment.
pub type Bundle { pub readonly outline: Track, parts: List<Bundle> = [] }

pub spec fn Bundle.meets(self, player: Stride, player_size: NonNegative) -> Bool {
  @outline.meets(player, player_size)
    and (@parts.is_empty() or any each in @parts { each.meets(player, player_size) })
}

// Whether the bundles meet exactly the players that the tracks do.
pub spec fn stand_for(bundles: [Bundle], tracks: [Track]) -> Bool {
  every player: Stride, size: NonNegative {
    any_meets(bundles, player, size) == any_track_meets(tracks, player, size)
  }
}

spec fn any_meets(bundles: [Bundle], player: Stride, size: NonNegative) -> Bool {
  any each in bundles { each.meets(player, size) }
}

spec fn any_track_meets(tracks: [Track], player: Stride, size: NonNegative) -> Bool {
  any track in tracks { track.meets(player, size) }
}

pub inline fn Bundle.touches(self, player: Stride, player_size: NonNegative) -> Bool {
  claim result == @meets(player, player_size)

  @outline.touches(player, player_size)
    and (@parts.is_empty() or any_touches(@parts, player, player_size))
}

fn any_touches(bundles: [Bundle], player: Stride, player_size: NonNegative) -> Bool {
  claim result == any each in bundles { each.meets(player, player_size) }

  bundles.any(each => each.touches(player, player_size))
}

// Tracks in a crowded square are bundled up, and each of the others is a bundle by itself.
pub fn gather(tracks: [Track]) -> List<Bundle> {
  claim stand_for(result, tracks)

  var counts = List.filled(squares_across * squares_across, u32(0))
  for track in tracks { counts[square_of(track)] += 1 }

  // Bundling takes time, which tracks that are spread over a hundred squares don't repay.
  limit = max(2 * few, tracks.size / 100)
  var bundles = List<Bundle>(), crowded = List<Track>()
  bundles.reserve(tracks.size)
  for at, track in tracks {
    invariant every each in bundles { each.parts.is_empty() and tracks.has(each.outline) }
    invariant every each in crowded { tracks.has(each) }
    invariant every done in tracks[..at] {
      crowded.has(done) or any each in bundles { each.outline == done }
    }

    if counts[square_of(track)] > limit {
      crowded.push(track)
    } else {
      bundles.push(Bundle { outline: track })
    }
  }

  bundles.append(bundle_up(crowded))
  bundles
}

fn square_of(track: Track) -> Size {
  row = track.to.y.floor_div(square_size).floor_mod(squares_across)
  row * squares_across + track.to.x.floor_div(square_size).floor_mod(squares_across)
}

// Splits the tracks around their middle, again and again, until they're few or all on one path.
fn bundle_up(tracks: [Track]) -> List<Bundle> {
  claim stand_for(result, tracks)
  claim tracks.is_empty() or not result.is_empty()

  if tracks.size <= few { return tracks.map(track => Bundle { outline: track }) }
  if tracks.all(track => track.from == tracks[0].from and track.to == tracks[0].to) {
    largest = tracks.max_by(track => track.size) else panic("there are more than a few")
    proof covers_all(largest, tracks)
    return [Bundle { outline: largest }]
  }

  middle = middle_of(tracks)
  groups = split_around(middle, tracks)
  var parts = List<Bundle>()
  for at, group in groups {
    invariant not parts.is_empty() or every done in groups[..at] { done.is_empty() }
    invariant every player: Stride, size: NonNegative {
      any_meets(parts, player, size)
        == any done in groups[..at] { any_track_meets(done, player, size) }
    }

    parts.append(bundle_up(group))
  }

  prove stand_for(parts, tracks) and not parts.is_empty()
  outline = outline_around(middle, tracks) else return parts
  proof covers_all(outline, tracks)
  [Bundle { outline, parts }]
}

proof fn covers_all(outline: Track, tracks: [Track]) {
  require every each in tracks { outline.covers(each) }
  claim every player: Stride, size: NonNegative {
    if any_track_meets(tracks, player, size) { outline.meets(player, size) }
  } by {
    prove every each in tracks {
      if each.meets(player, size) { outline.meets(player, size) }
    } by {
      outline.meets_what_it_covers(each, player, size)
    }
  }
}

fn split_around(middle: Stride, tracks: [Track]) -> List<List<Track>> {
  claim every track in tracks {
    any group in result { group.has(track) }
  }

  claim every group in result {
    every track in group { tracks.has(track) }
  }

  var groups = List.filled(sides, List<Track>())
  for track in tracks { groups[side_of(middle, track)].push(track) }

  groups
}

// The average of the tracks' paths.
fn middle_of(tracks: [Track]) -> Stride {
  var from_x = 0, from_y = 0, to_x = 0, to_y = 0
  for track in tracks {
    Stride { from, to } = track.path()
    (from_x, from_y, to_x, to_y) = (from_x + from.x, from_y + from.y, to_x + to.x, to_y + to.y)
  }

  Stride {
    from: Point { x: from_x.floor_div(tracks.size), y: from_y.floor_div(tracks.size) },
    to: Point { x: to_x.floor_div(tracks.size), y: to_y.floor_div(tracks.size) },
  }
}

// A track starts in one of four quadrants or is new, and ends in one of four.
const sides = 5 * 4

// Tracks that aren't all on one path are never all on one side of their middle.
fn side_of(middle: Stride, track: Track) -> Int {
  start = if track.from is some(from) { quadrant_of(middle.from, from) } else { 4 }
  4 * start + quadrant_of(middle.to, track.to)
}

fn quadrant_of(middle: Point, point: Point) -> Int {
  2 * Int(point.y > middle.y) + Int(point.x > middle.x)
}

// Returns none if the tracks are far apart, since a wide outline would only be in the way.
fn outline_around(middle: Stride, tracks: [Track]) -> Track? {
  claim if result is some(outline) {
    every track in tracks { outline.covers(track) }
  }

  var size = 0, are_all_new = true
  for at, track in tracks {
    invariant every done in tracks[..at] {
      done.size + middle.gap_to(done.path()) <= size and (done.from is none or not are_all_new)
    }

    gap = middle.gap_to(track.path())
    if gap > widest_gap { return none }

    size = max(size, track.size + gap)
    are_all_new = are_all_new and track.from is none
  }

  from = if are_all_new { none } else { some(middle.from) }
  Track { pattern: outline_pattern, size: try NonNegative.of(size), from, to: middle.to }
}
