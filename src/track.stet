// Where a projectile could hit the player, from one frame to the next.
import ./geometry { Point }
import ./number { NonNegative }
import ./stride { Stride }

// `from` is none for a projectile that was only launched on the later frame.
pub data Track { pattern: Size, size: NonNegative, from: Point?, to: Point }

// Whether its disc touches the player's at any instant. A new one is only there for the last.
pub spec fn Track.meets(self, player: Stride, player_size: NonNegative) -> Bool {
  reach = @size + player_size
  if @from is some(from) { return Stride { from, to: @to }.meets(reach, player) }

  (dx, dy) = (@to.x - player.to.x, @to.y - player.to.y)
  dx * dx + dy * dy <= reach * reach
}

pub fn Track.touches(self, player: Stride, player_size: NonNegative) -> Bool {
  claim result == @meets(player, player_size)

  from = @from else return @to.is_within(@size + player_size, player.to)
  Stride { from, to: @to }.comes_within(@size + player_size, player)
}
