// Where a projectile could hit the player, from one frame to the next.
import ./geometry { Point }
import ./number { NonNegative }
import ./stride { Stride }

// `from` is none for a projectile that was only launched on the later frame.
pub data Track { pattern: Size, size: NonNegative, from: Point?, to: Point }

// A new projectile's path is the one point where it starts.
pub fn Track.path(self) -> Stride { Stride { from: @from else @to, to: @to } }

// Whether its disc touches the player's at any instant. A new one is only there for the last.
pub spec fn Track.meets(self, player: Stride, player_size: NonNegative) -> Bool {
  reach = @size + player_size
  if @from is some(from) { return Stride { from, to: @to }.meets(reach, player) }

  (dx, dy) = (@to.x - player.to.x, @to.y - player.to.y)
  dx * dx + dy * dy <= reach * reach
}

pub fn Track.touches(self, player: Stride, player_size: NonNegative) -> Bool {
  claim result == @meets(player, player_size)

  from = @from else return @to.is_within(@size + player_size, player.to)
  Stride { from, to: @to }.comes_within(@size + player_size, player)
}

// Whether its disc has the other's inside it, for as long as that one is there.
pub spec fn Track.covers(self, other: Track) -> Bool {
  @path().gap_to(other.path()) + other.size <= @size and (@from is not none or other.from is none)
}

pub proof fn Track.meets_what_it_covers(self, other: Track, player: Stride, size: NonNegative) {
  claim if @covers(other) and other.meets(player, size) { @meets(player, size) }

  if not @covers(other) { return }
  stride.meets_across_gap(other.path(), other.size + size, @path(), @size + size, player)
}
