// The options that a route was found with, which its replay needs too.
import ./number { NonNegative, Number }

// `speed` and `size` are the player's.
pub data Setup { difficulty: Number, seed: Int, speed: NonNegative, size: NonNegative }

pub const usual = Setup { difficulty: 500, seed: 1, speed: 2 * number.one, size: number.one }
