// Compiles the statements of one pattern into instructions.
import scan { Scanner }
import ./expression { Expression, Link, Operator, Reading }
import ./number
import ./script { Action, Change, Instruction }
import ./syntax { Word, eat_keyword }

// A launch as it's written. It can name a later pattern, so it's resolved once all have been read.
pub data LaunchSite { pattern: Word, arguments: List<Argument> = [], scope: List<Text> = [] }
pub data Argument { name: Word, value: Expression }

pub type Builder {
  pub readonly code: List<Instruction> = [],
  pub readonly variable_count: Size = 0,
  scope: List<Text> = [],     // The variables that loops keep for themselves have empty names.
  counters: List<Size> = [],  // These can't be set, so that every `repeat` comes to an end.
}

pub fn Builder.new() -> Builder { Builder {} }

// Adds a variable to the scope, and returns its slot.
pub fn Builder.declare(edit self, input: Scanner, name: Word) -> Size {
  if @scope.has(name.text) or Reading.from_name(name.text) is not none {
    fail input.error_at(name.at, "the name `{name.text}` is already in use")
  }

  @add_variable(name.text)
}

fn Builder.add_variable(edit self, name: Str) -> Size {
  @scope.push(name)
  @variable_count = max(@variable_count, @scope.size)
  @scope.size - 1
}

// Returns the new instruction's position.
fn Builder.emit(edit self, at: Size, take action: Action) -> Size {
  @code.push(Instruction { action, at })
  @code.size - 1
}

// Points an earlier jump at the next instruction to be emitted.
fn Builder.land(edit self, jump: Size) {
  end = @code.size
  match edit @code[jump].action {
    :jump(target) | :jump_unless(_, target) => target = end
    else => panic("only a jump has a target")
  }
}

pub fn Builder.block(edit self, edit input: Scanner, edit sites: List<LaunchSite>) {
  max_depth 200  // This protects the stack.

  input.expect_token("\{")
  outer_size = @scope.size
  while not input.eat_token("}") { @statement(edit input, edit sites) }
  @scope.truncate(outer_size)
}

fn Builder.statement(edit self, edit input: Scanner, edit sites: List<LaunchSite>) {
  Word { text, at } = syntax.read_word(edit input, "a statement or a closing brace")
  match text {
    "wait" => _ = @emit(at, :wait(@value(edit input)))
    "turn" => _ = @emit(at, :turn(@change(edit input)))
    "accelerate" => _ = @emit(at, :accelerate(@change(edit input)))
    "vanish" => _ = @emit(at, :vanish)
    "launch" => {
      _ = @emit(at, :launch(sites.size))
      sites.push(@launch_site(edit input))
    }
    "let" => @let_statement(edit input, at)
    "set" => @set_statement(edit input, at)
    "if" => @if_statement(edit input, edit sites, at)
    "repeat" => @repeat_statement(edit input, edit sites, at)
    "forever" => @forever_statement(edit input, edit sites, at)
    else => fail input.error_at(at, "expected a statement or a closing brace, but found `{text}`")
  }
}

fn Builder.value(self, edit input: Scanner) -> Expression {
  syntax.read_expression(edit input, @scope)
}

fn Builder.change(self, edit input: Scanner) -> Change {
  is_target = eat_keyword(edit input, "to")
  amount = @value(edit input)
  frames: Expression = if eat_keyword(edit input, "over") {
    @value(edit input)
  } else {
    :literal(0)
  }

  Change { is_target, amount, frames }
}

fn Builder.launch_site(self, edit input: Scanner) -> LaunchSite {
  pattern = syntax.read_name(edit input, "a pattern's name")
  var arguments = List<Argument>()
  syntax.read_list(edit input, (edit rest) => {
    name = syntax.read_name(edit rest, "a parameter's name")
    if arguments.any(earlier => earlier.name.text == name.text) {
      fail rest.error_at(name.at, "`{name.text}` is given twice")
    }

    rest.expect_token(":")
    arguments.push(Argument { name, value: @value(edit rest) })
  })

  LaunchSite { pattern, arguments, scope: @scope }
}

fn Builder.let_statement(edit self, edit input: Scanner, at: Size) {
  name = syntax.read_name(edit input, "a variable's name")
  input.expect_token("=")
  value = @value(edit input)
  slot = @declare(input, name)
  _ = @emit(at, :assign(slot, value))
}

fn Builder.set_statement(edit self, edit input: Scanner, at: Size) {
  name = syntax.read_name(edit input, "a variable's name")
  slot = @scope.find(name.text) else fail input.error_at(name.at, "`{name.text}` isn't a variable")
  if @counters.has(slot) {
    fail input.error_at(name.at, "a repeat's counter can't be set")
  }

  input.expect_token("=")
  _ = @emit(at, :assign(slot, @value(edit input)))
}

fn Builder.if_statement(edit self, edit input: Scanner, edit sites: List<LaunchSite>, at: Size) {
  var exits = List<Size>()
  loop {
    condition_at = syntax.token_start(edit input)
    skip = @emit(condition_at, :jump_unless(@value(edit input), 0))
    @block(edit input, edit sites)
    exits.push(@emit(at, :jump(0)))
    @land(skip)
    if not eat_keyword(edit input, "else") { break }
    if not eat_keyword(edit input, "if") {
      @block(edit input, edit sites)
      break
    }
  }

  for exit in exits { @land(exit) }
}

fn Builder.repeat_statement(
  edit self,
  edit input: Scanner,
  edit sites: List<LaunchSite>,
  at: Size,
) {
  count = @value(edit input)
  limit = @add_variable("")
  counter = if eat_keyword(edit input, "as") {
    name = syntax.read_name(edit input, "a counter's name")
    @declare(input, name)
  } else {
    @add_variable("")
  }

  _ = @emit(at, :assign(limit, :unary(:floor, count)))
  _ = @emit(at, :assign(counter, :literal(0)))
  start = @emit(at, :jump_unless(combine(counter, :below, :variable(limit)), 0))
  @counters.push(counter)
  @block(edit input, edit sites)
  _ = @counters.pop()
  _ = @emit(at, :assign(counter, combine(counter, :add, :literal(number.one))))
  _ = @emit(at, :jump(start))
  @land(start)
  @scope.truncate(limit)
}

// A pass that ends on the frame it began waits for one frame, so no script can hang a frame.
fn Builder.forever_statement(
  edit self,
  edit input: Scanner,
  edit sites: List<LaunchSite>,
  at: Size,
) {
  began = @add_variable("")
  start = @emit(at, :assign(began, :reading(:frame)))
  @block(edit input, edit sites)
  _ = @emit(at, :wait(combine(began, :equal, :reading(:frame))))
  _ = @emit(at, :jump(start))
  @scope.truncate(began)
}

fn combine(slot: Size, operator: Operator, take operand: Expression) -> Expression {
  :chain(:variable(slot), [Link { operator, operand }])
}
