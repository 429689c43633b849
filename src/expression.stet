// The expressions in a script, and how they're worked out. Truth is 1, and falsehood is 0.
part expression_lemmas

import random { Rng }
import ./geometry { Heading, Point }
import ./number { Frames, NonNegative, Number }

pub type Expression =
  | literal(Number)
  | variable(Size)  // a position in the projectile's variables
  | reading(Reading)
  | unary(Unary, Expression)
  | binary(Binary, Expression, Expression)
  | chain(Expression, List<Link>)  // A long sum is flat, so it doesn't need a deep stack.

pub data Link { operator: Operator, operand: Expression }

// What a script can read about its projectile and the world.
pub type Reading = difficulty | frame | age | x | y | heading | speed | size | aim

pub type Unary = negate | invert | sin | cos | abs | floor | variant
pub type Binary = min | max | random | scale

pub type Operator =
  | either
  | both
  | equal
  | unequal
  | at_most
  | at_least
  | below
  | above
  | add
  | subtract
  | multiply
  | divide
  | remainder

pub table Problem   | message: Str {
  out_of_range      | "a number is more than a billion from 0"
  division_by_zero  | "division by zero"
  negative_frames   | "a number of frames is negative"
  negative_size     | "a size is negative"
  backward_range    | "random's first number is above its second"
  no_variants       | "variant's number is less than 1"
  too_many          | "this launch would make more than 1,000,000 projectiles"
  aims_at_no_player | "this aims at the player, and a route can't be searched for a pattern that aims"
  needs_a_seed      | "this depends on the seed, and there's none"
}

// All that an expression can see.
pub data Context {
  variables: [Number],
  difficulty: Number,
  seed: Int?,
  frame: Frames,
  age: Frames,
  position: Point,
  heading: Heading,
  speed: Number,
  size: NonNegative,
  player: Point?,
}

pub spec fn Context.without_player(self) -> Context { Context { ..self, player: none } }
pub spec fn Context.without_seed(self) -> Context { Context { ..self, seed: none } }

pub fn in_range(value: Int) -> Number { Number.of(value) else fail Problem.out_of_range }

// An expression's value, and the generator after its draws, which go from left to right. A proof
// can't look inside `evaluate`, since it's recursive, so claims use this in its place.
pub spec fn Expression.outcome(self, context: Context, rng: Rng?) -> (Number, Rng?) fails Problem {
  match self {
    :literal(value) => (value, rng)
    :variable(slot) => (context.variables.get(slot) else 0, rng)
    :reading(reading) => (context.read(reading), rng)
    :unary(function, operand) => {
      (value, after) = operand.outcome(context, rng)
      (function.apply(value, context.seed), after)
    }
    :binary(function, first, second) => {
      (a, after_first) = first.outcome(context, rng)
      (b, after_second) = second.outcome(context, after_first)
      var after = after_second
      value = function.apply(a, b, context.difficulty, edit after)
      (value, after)
    }
    :chain(first, links) => {
      (value, after) = first.outcome(context, rng)
      chained(value, links, 0, context, after)
    }
  }
}

// The outcome of a chain that has come to `value` before the link at `at`.
spec fn chained(
  value: Number,
  links: [Link],
  at: Int,
  context: Context,
  rng: Rng?,
) -> (Number, Rng?) fails Problem {
  if not (0 <= at < links.size) { return (value, rng) }

  link = links[at]
  if link.operator is :both and value == 0 { return (0, rng) }
  if link.operator is :either and value != 0 { return (number.one, rng) }

  (operand, after) = link.operand.outcome(context, rng)
  chained(link.operator.apply(value, operand), links, at + 1, context, after)
}

pub fn Expression.evaluate(self, context: Context, edit rng: Rng?) -> Number fails Problem {
  spec expected = @outcome(context, old rng)
  claim if succeeds { identical((result, rng), expected) }
  claim if fails problem { expected fails problem }
  claim if @outcome(context.without_player(), old rng) returns alone {
    succeeds and identical((result, rng), alone)
  }

  // Each of its parts sees the same seed.
  claim before Expression.evaluate(_, inner, _) { inner.seed == context.seed }

  proof ignores_player(self, context, rng)
  match self {
    :literal(value) => value
    :variable(slot) => context.variables[slot]
    :reading(reading) => context.read(reading)
    :unary(function, operand) => function.apply(operand.evaluate(context, edit rng), context.seed)
    :binary(function, first, second) => {
      a = first.evaluate(context, edit rng)
      b = second.evaluate(context, edit rng)
      function.apply(a, b, context.difficulty, edit rng)
    }
    :chain(first, links) => {
      var value = first.evaluate(context, edit rng)
      for at, link in links {
        spec rest = chained(value, links, at, context, rng)

        invariant if rest returns outcome { identical(expected, outcome) }
        invariant if rest fails problem { expected fails problem }

        if link.operator is :both and value == 0 { return truth(false) }
        if link.operator is :either and value != 0 { return truth(true) }
        value = link.operator.apply(value, link.operand.evaluate(context, edit rng))
      }

      value
    }
  }
}

fn Context.read(self, reading: Reading) -> Number {
  match reading {
    :difficulty => @difficulty
    :frame => @frame * number.one
    :age => @age * number.one
    :x => in_range(@position.x)
    :y => in_range(@position.y)
    :heading => @heading
    :speed => @speed
    :size => @size
    :aim => @position.heading_to(@player else fail Problem.aims_at_no_player)
  }
}

fn truth(is_true: Bool) -> Number {
  if is_true { number.one } else { 0 }
}

fn product(a: Number, b: Number) -> Number { number.multiply(a, b) else fail Problem.out_of_range }

fn Unary.apply(self, value: Number, seed: Int?) -> Number {
  match self {
    :negate => -value
    :invert => truth(value == 0)
    :sin => geometry.times_sine(number.one, value)
    :cos => geometry.times_cosine(number.one, value)
    :abs => value.abs()
    :floor => value.round_down(number.one)
    :variant => variant(value, seed)
  }
}

// A seed can be far too large for a Number, so it's divided as a whole number.
fn variant(count: Number, seed: Int?) -> Number {
  // It's always one of the choices, so a script that has a branch for each takes one of them.
  claim if succeeds { result % 1000 == 0 and 0 <= result <= count - 1000 }

  choices = count.floor_div(number.one)
  if choices < 1 { fail Problem.no_variants }
  if choices == 1 { return 0 }  // Every seed gives this, so it needs none.

  (seed else fail Problem.needs_a_seed).floor_mod(choices) * number.one
}

fn Binary.apply(self, a: Number, b: Number, difficulty: Number, edit rng: Rng?) -> Number {
  match self {
    :min => min(a, b)
    :max => max(a, b)
    :random if a > b => fail Problem.backward_range
    :random if a == b => a
    :random => {
      edit generator = rng else fail Problem.needs_a_seed
      a + generator.below(b - a)
    }
    :scale => in_range(a + product(in_range(b - a), difficulty))
  }
}

// The answer to a sum, a difference, a product or a quotient, with no limit on its size.
spec fn Operator.exact(self, a: Int, b: Int) -> Int? {
  match self {
    :add => a + b
    :subtract => a - b
    :multiply => a * b / 1000
    :divide if b != 0 => a * 1000 / b
    else => none
  }
}

fn Operator.apply(self, a: Number, b: Number) -> Number {
  // An answer that fits is given, and one that doesn't is never wrapped or clamped.
  claim if @exact(a, b) is some(answer) {
    if answer.abs() <= 1_000_000_000_000 {
      succeeds and result == answer
    } else {
      fails :out_of_range
    }
  }

  match self {
    :either => truth(a != 0 or b != 0)
    :both => truth(a != 0 and b != 0)
    :equal => truth(a == b)
    :unequal => truth(a != b)
    :at_most => truth(a <= b)
    :at_least => truth(a >= b)
    :below => truth(a < b)
    :above => truth(a > b)
    :add => in_range(a + b)
    :subtract => in_range(a - b)
    :multiply => product(a, b)
    :divide | :remainder if b == 0 => fail Problem.division_by_zero
    :divide => number.divide(a, b) else fail Problem.out_of_range
    :remainder => a.floor_mod(b)
  }
}
