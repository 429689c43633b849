// A compiled script. Each pattern is a flat list of instructions, so a projectile that's waiting
// only has to remember its place in the list and its variables.
import ./expression { Expression }

pub data Script {
  patterns: List<Pattern>,
  launches: List<Launch>,
  boss: Launch,  // This launches `main`, on frame 0.
}

// A pattern's parameters are its first variables.
pub data Pattern { name: Text, glyph: Ascii, variable_count: Size, code: List<Instruction> }

// `at` is the offset of the statement in the script's text.
pub data Instruction { action: Action, at: Size }

pub type Action =
  | wait(Expression)
  | turn(Change)
  | accelerate(Change)
  | launch(Size)  // a position in the script's launches
  | vanish
  | assign(Size, Expression)
  | jump(Size)
  | jump_unless(Expression, Size)

// `amount` is the value to reach if `is_target` is true, and otherwise how much to add.
pub data Change { is_target: Bool, amount: Expression, frames: Expression }

// Every expression here is worked out by the launcher. What a child inherits has been filled in, as
// an expression that reads the launcher's own value.
pub data Launch {
  pattern: Size,
  arguments: List<Expression>,
  x: Expression,
  y: Expression,
  heading: Expression,
  speed: Expression,
  size: Expression,
  at: Size,
}
