fn mistake_in(source: Str) -> Text {
  _ = compile(source) catch e { return "{e.line}:{e.column}: {e.message}" }
  "none"
}

// The statements start on line 2.
fn mistake_in_main(body: Str) -> Text {
  mistake_in("pattern main \{\n{body}\n}\npattern child(depth) \{}")
}

test "a parameter is given, or else inherited, or else has its default" {
  script = compile(`
    pattern main(unused = 0, b = 1, a = 2) { launch child(a: 3, speed: 4,) }  # a comment
    pattern child(a = 7, b = 8, c = 9) looks "#" {}
    `)
  launch = script.launches[0]
  expect launch.arguments == [:literal(3000), :variable(1), :literal(9000)]
  expect launch.speed == :literal(4000) and launch.heading == :reading(:heading)
  expect script.patterns[launch.pattern].glyph == '#'
}

test "mistakes in patterns" {
  expect mistake_in("") == "1:1: there's no pattern `main`"
  expect mistake_in("wait 1") == "1:1: expected `pattern`"
  expect mistake_in(`pattern main {} pattern main {}`) == "1:25: there's already a pattern `main`"
  expect mistake_in(`pattern main(n) {}`) == "1:9: `main` needs a value for `n`"
  expect mistake_in(`pattern main(n, n) {}`) == "1:17: the name `n` is already in use"
  expect mistake_in(`pattern main(n = 1, m = n) {}`) == "1:25: unknown name `n`"
  expect mistake_in(`pattern main {`) == "1:15: expected a statement or a closing brace"
}

test "a glyph is one visible character" {
  glyph = each(`""`, `" "`, `"ab"`, `"@"`, `"é"`, `"o`, `o`)
  expect mistake_in("pattern main looks {glyph} \{}").starts_with("1:20: expected one visible")
}

test "a glyph may be a quotation mark" {
  expect compile(`pattern main looks """ {}`).patterns[0].glyph == '"'
}

test "every visible ASCII character but @ is a glyph, and no other byte is" {
  byte = u8(each(0..128))
  source = "pattern main looks \"{Char(byte)}\" \{}"
  if 33 <= byte <= 126 and byte != '@' {
    expect compile(source).patterns[0].glyph == byte
  } else {
    expect mistake_in(source).starts_with("1:20: expected one visible")
  }
}

test "mistakes in launches" {
  expect mistake_in_main("launch kid") == "2:8: there's no pattern `kid`"
  expect mistake_in_main("launch child") == "2:8: `child` needs a value for `depth`"
  expect mistake_in_main("launch child(age: 1)") == "2:14: `child` has no parameter `age`"
  expect mistake_in_main("launch child(x: 1, x: 2)") == "2:20: `x` is given twice"
}

test "mistakes in statements" {
  expect mistake_in_main("spin 3")
    == "2:1: expected a statement or a closing brace, but found `spin`"
  expect mistake_in_main("wait\nturn 3") == "3:1: expected a value, but found `turn`"
  expect mistake_in_main("let speed = 1") == "2:5: the name `speed` is already in use"
  expect mistake_in_main("set speed = 1") == "2:5: `speed` isn't a variable"
  expect mistake_in_main(`repeat 2 as i { set i = 0 }`) == "2:21: a repeat's counter can't be set"
  expect mistake_in_main("if 1 \{".repeat(10_000)).ends_with("this is nested too deeply")
}

test "a variable lasts from its `let` to the end of its block" {
  expect mistake_in_main("let n = n") == "2:9: unknown name `n`"
  expect mistake_in_main(`if 1 { let n = 1 } wait n`) == "2:25: unknown name `n`"
  expect mistake_in_main(`repeat 2 as i {} wait i`) == "2:23: unknown name `i`"
  expect mistake_in_main(`repeat 2 as i {} let a = 0 let i = 0 set i = 1`) == "none"
}
