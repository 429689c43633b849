// Why `variant` goes by the seed alone, and why an expression that has a value with no player, or
// with no seed, has that value with any.
part of expression

// `variant(N)` depends on nothing but N and the seed, and leaves the generator as N left it.
pub proof fn variant_goes_by_seed(count: Expression, context: Context, rng: Rng?) {
  spec call = Expression.unary(:variant, count)
  claim if count.outcome(context, rng) returns (n, after) and context.seed is some(seed) {
    if n < 1000 {
      call.outcome(context, rng) fails :no_variants
    } else {
      call.outcome(context, rng) returns (value, unused)
        and value == seed.floor_mod(n / 1000) * 1000
        and identical(unused, after)
    }
  }
}

// An expression that has a value with no player has that value wherever the player is.
proof fn ignores_player(expression: Expression, context: Context, rng: Rng?) {
  spec empty = context.without_player()
  claim if expression.outcome(empty, rng) returns alone {
    identical(expression.outcome(context, rng), alone)
  }

  if expression is :unary(_, operand) { ignores_player(operand, context, rng) }
  if expression is :binary(_, first, second) {
    ignores_player(first, context, rng)
    if first.outcome(empty, rng) returns (_, after) { ignores_player(second, context, after) }
  }

  if expression is :chain(first, links) {
    ignores_player(first, context, rng)
    if first.outcome(empty, rng) returns (value, after) {
      chain_ignores_player(value, links, 0, context, after)
    }
  }
}

proof fn chain_ignores_player(value: Number, links: [Link], at: Int, context: Context, rng: Rng?) {
  spec empty = context.without_player()
  claim if chained(value, links, at, empty, rng) returns alone {
    identical(chained(value, links, at, context, rng), alone)
  }

  if 0 <= at < links.size {
    ignores_player(links[at].operand, context, rng)
    if links[at].operand.outcome(empty, rng) returns (operand, after)
        and links[at].operator.apply(value, operand) returns next {
      chain_ignores_player(next, links, at + 1, context, after)
    }
  }
}

// An expression that has a value with no seed has that value with any, and draws nothing.
pub proof fn ignores_seed(expression: Expression, context: Context, rng: Rng?) {
  spec unseeded = context.without_seed()
  claim if expression.outcome(unseeded, none) returns (value, after) {
    after is none and identical(expression.outcome(context, rng), (value, rng))
  }

  if expression is :unary(_, operand) { ignores_seed(operand, context, rng) }
  if expression is :binary(_, first, second) {
    ignores_seed(first, context, rng)
    ignores_seed(second, context, rng)
  }

  if expression is :chain(first, links) {
    ignores_seed(first, context, rng)
    if first.outcome(unseeded, none) returns (value, _) {
      chain_ignores_seed(value, links, 0, context, rng)
    }
  }
}

proof fn chain_ignores_seed(value: Number, links: [Link], at: Int, context: Context, rng: Rng?) {
  spec unseeded = context.without_seed()
  claim if chained(value, links, at, unseeded, none) returns (total, after) {
    after is none and identical(chained(value, links, at, context, rng), (total, rng))
  }

  if 0 <= at < links.size {
    ignores_seed(links[at].operand, context, rng)
    if links[at].operand.outcome(unseeded, none) returns (operand, _)
        and links[at].operator.apply(value, operand) returns next {
      chain_ignores_seed(next, links, at + 1, context, rng)
    }
  }
}
