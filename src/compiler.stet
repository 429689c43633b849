// Compiles a whole script, and decides what each launch passes to its child.
import scan { Scanner }
import ./expression { Expression, Reading }
import ./script { Launch, Pattern, Script }
import ./statements { Builder, LaunchSite }
import ./syntax { Word, eat_keyword }

data Parameter { name: Text, default: Expression? }
data Definition { name: Word, parameters: List<Parameter>, pattern: Pattern }

// What any launch may set, besides its pattern's parameters.
const properties: List<Text> = ["x", "y", "heading", "speed", "size"]

// Fails with a `scan.ParseError` at the first mistake.
pub fn compile(source: Str) -> Script {
  var input = syntax.scanner(source)
  var definitions = List<Definition>(), sites = List<LaunchSite>()
  while input.skip_to_token() is not none {
    definition = read_definition(edit input, edit sites) catch TooDeep(_) {
      fail input.error("this is nested too deeply")
    }

    if definitions.any(earlier => earlier.name.text == definition.name.text) {
      fail input.error_at(definition.name.at, "there's already a pattern `{definition.name.text}`")
    }

    definitions.push(definition)
  }

  main = definitions.first_where(definition => definition.name.text == "main")
    else fail input.error_at(0, "there's no pattern `main`")
  Script {
    patterns: definitions.map(definition => definition.pattern),
    launches: sites.map(site => resolve(input, site, definitions)),
    boss: resolve(input, LaunchSite { pattern: main.name }, definitions),
  }
}

fn read_definition(edit input: Scanner, edit sites: List<LaunchSite>) -> Definition {
  if not eat_keyword(edit input, "pattern") { fail input.error("expected `pattern`") }
  name = syntax.read_name(edit input, "a pattern's name")
  var builder = Builder.new(), parameters = List<Parameter>()
  syntax.read_list(edit input, (edit rest) => {
    parameter = syntax.read_name(edit rest, "a parameter's name")
    _ = builder.declare(rest, parameter)
    default = if rest.eat_token("=") { some(syntax.read_expression(edit rest, [])) } else { none }
    parameters.push(Parameter { name: parameter.text, default })
  })

  glyph: Ascii = if eat_keyword(edit input, "looks") { read_glyph(edit input) } else { '*' }
  builder.block(edit input, edit sites)
  pattern = Pattern {
    name: name.text,
    glyph,
    variable_count: builder.variable_count,
    code: builder.code,
  }

  Definition { name, parameters, pattern }
}

fn read_glyph(edit input: Scanner) -> Ascii {
  at = syntax.token_start(edit input)
  if input.eat("\"") and input.next() is some(glyph) and input.eat("\"") {
    if glyph is '!'..='~' and glyph != '@' { return Ascii(Int(glyph)) }
  }

  fail input.error_at(
    at,
    "expected one visible ASCII character in quotes, other than the player's @",
  )
}

fn resolve(input: Scanner, site: LaunchSite, definitions: [Definition]) -> Launch {
  Word { text: name, at } = site.pattern
  pattern = definitions.find_where(definition => definition.name.text == name)
    else fail input.error_at(at, "there's no pattern `{name}`")
  parameters = definitions[pattern].parameters
  for argument in site.arguments {
    label = argument.name.text
    if not properties.has(label) and not parameters.any(parameter => parameter.name == label) {
      fail input.error_at(argument.name.at, "`{name}` has no parameter `{label}`")
    }
  }

  arguments = parameters.map(parameter => {
    value_for(site, parameter)
      else fail input.error_at(at, "`{name}` needs a value for `{parameter.name}`")
  })

  Launch {
    pattern,
    arguments,
    x: property(site, :x),
    y: property(site, :y),
    heading: property(site, :heading),
    speed: property(site, :speed),
    size: property(site, :size),
    at,
  }
}

fn given(site: LaunchSite, name: Str) -> Expression? {
  site.arguments.first_where(argument => argument.name.text == name)?.value
}

// A parameter is given by the launch, or else inherited from the launcher's variable of the same
// name, or else has its default.
fn value_for(site: LaunchSite, parameter: Parameter) -> Expression? {
  if given(site, parameter.name) is some(value) { return value }
  if site.scope.find(parameter.name) is some(slot) { return :variable(slot) }
  parameter.default
}

fn property(site: LaunchSite, reading: Reading) -> Expression {
  given(site, reading.name) else :reading(reading)
}
