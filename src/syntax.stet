// Reads the words and expressions of a script.
import scan { Scanner }
import ./expression { Binary, Expression, Link, Operator, Reading, Unary }
import ./number

const letters = ascii_set_where(c => c is 'a'..='z' | 'A'..='Z' | '_')
const word_bytes = ascii_set_where(c => c is 'a'..='z' | 'A'..='Z' | '_' | '0'..='9')
const number_bytes = ascii_set("0123456789.")

const keywords: List<Text> = [
  "pattern", "looks", "wait", "turn", "accelerate", "to", "over", "launch", "vanish", "let", "set",
  "if", "else", "repeat", "as", "forever", "and", "or", "not",
]

// A word, and its offset in the script.
pub data Word { text: Text, at: Size }

pub fn scanner(source: Str) -> Scanner { scan.new(source, scan.Comments { line: "#" }) }

// Returns the offset of the next token.
pub fn token_start(edit input: Scanner) -> Size {
  _ = input.skip_to_token()
  input.offset()
}

pub fn eat_keyword(edit input: Scanner, keyword: Str) -> Bool {
  input.eat_keyword(keyword, word_bytes)
}

// `expected` says what the word should be, for the message if there's none.
pub fn read_word(edit input: Scanner, expected: Str) -> Word {
  if input.skip_to_token() is some(byte) and letters.has(byte) {
    at = input.offset()
    return Word { text: input.eat_while(word_bytes), at }
  }

  fail input.error("expected {expected}")
}

// Reads a word that isn't a keyword.
pub fn read_name(edit input: Scanner, expected: Str) -> Word {
  word = read_word(edit input, expected)
  if keywords.has(word.text) {
    fail input.error_at(word.at, "expected {expected}, but found `{word.text}`")
  }

  word
}

// Reads a list in parentheses, if one comes next. Its last item may have a comma too.
pub fn read_list<E>(edit input: Scanner, read_item: fn(edit Scanner) fails E) {
  if not input.eat_token("(") { return }
  while not input.eat_token(")") {
    read_item(edit input)
    if not input.eat_token(",") { return input.expect_token(")") }
  }
}

// `scope` has the name of each variable, in the order that a projectile stores them.
pub fn read_expression(edit input: Scanner, scope: [Text]) -> Expression {
  read_level(edit input, scope, :disjunction)
}

// The levels of precedence, from the loosest to the tightest.
table Level   | tighter: Level? {
  disjunction | :conjunction
  conjunction | :comparison
  comparison  | :sum
  sum         | :product
  product     | none
}

// A spelling comes before any shorter one that it starts with.
table Spelling | text: Str | level: Level | operator: Operator {
  either       | "or"      | :disjunction | :either
  both         | "and"     | :conjunction | :both
  equal        | "=="      | :comparison  | :equal
  unequal      | "!="      | :comparison  | :unequal
  at_most      | "<="      | :comparison  | :at_most
  at_least     | ">="      | :comparison  | :at_least
  below        | "<"       | :comparison  | :below
  above        | ">"       | :comparison  | :above
  plus         | "+"       | :sum         | :add
  minus        | "-"       | :sum         | :subtract
  times        | "*"       | :product     | :multiply
  slash        | "/"       | :product     | :divide
  percent      | "%"       | :product     | :remainder
}

fn eat_operator(edit input: Scanner, level: Level) -> Operator? {
  for spelling in Spelling.all {
    if spelling.level != level { continue }
    is_word = letters.has(spelling.text[0])
    found = if is_word {
      eat_keyword(edit input, spelling.text)
    } else {
      input.eat_token(spelling.text)
    }

    if found { return spelling.operator }
  }

  none
}

fn read_level(edit input: Scanner, scope: [Text], tightness: Level?) -> Expression {
  max_depth 1000  // This protects the stack. It allows over 100 nested parentheses.

  level = tightness else {
    if input.eat_token("-") { return :unary(:negate, read_level(edit input, scope, none)) }
    return read_value(edit input, scope)
  }

  if level is :comparison and eat_keyword(edit input, "not") {
    return :unary(:invert, read_level(edit input, scope, level))
  }

  first = read_level(edit input, scope, level.tighter)
  var links = List<Link>()
  while eat_operator(edit input, level) is some(operator) {
    if level is :comparison and not links.is_empty() {
      fail input.error("comparisons don't chain, so join them with `and`")
    }

    links.push(Link { operator, operand: read_level(edit input, scope, level.tighter) })
  }

  if links.is_empty() { first } else { :chain(first, links) }
}

fn read_value(edit input: Scanner, scope: [Text]) -> Expression {
  if input.eat_token("(") {
    inner = read_expression(edit input, scope)
    input.expect_token(")")
    return inner
  }

  at = token_start(edit input)
  digits = input.eat_while(number_bytes)
  if not digits.is_empty() {
    return :literal(
      number.parse(digits) else fail input.error_at(at, "expected {number.description}")
    )
  }

  name = read_name(edit input, "a value")
  if input.eat_token("(") { return read_call(edit input, scope, name) }
  if scope.find(name.text) is some(slot) { return :variable(slot) }

  :reading(Reading.from_name(name.text) else fail input.error_at(at, "unknown name `{name.text}`"))
}

// Reads what follows a function's opening parenthesis.
fn read_call(edit input: Scanner, scope: [Text], name: Word) -> Expression {
  if Binary.from_name(name.text) is some(function) {
    first = read_expression(edit input, scope)
    input.expect_token(",")
    second = read_expression(edit input, scope)
    input.expect_token(")")
    return :binary(function, first, second)
  }

  // Negating and inverting are only written as operators.
  if Unary.from_name(name.text) is some(function) and function is not :negate | :invert {
    operand = read_expression(edit input, scope)
    input.expect_token(")")
    return :unary(function, operand)
  }

  fail input.error_at(name.at, "unknown function `{name.text}`")
}
