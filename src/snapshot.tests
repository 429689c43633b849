import ./helpers { boss_doing, run_to }

fn first_frame(view: View, body: Str) -> List<Text> {
  fight = boss_doing(body)
  view.show(run_to(1, fight), fight.script, Point { x: 8000, y: 0 }).lines().map(line => "{line}")
}

test "the counts name each pattern that has projectiles" {
  expect first_frame(:counts, "launch spark launch spark") == ["frame 1: 3 alive (main 1, spark 2)"]
  expect first_frame(:counts, "vanish") == ["frame 1: 0 alive"]
}

test "a picture has the field's corners, and nothing beyond them" {
  lines = first_frame(:picture, `
    launch spark(x: 0, y: 0) launch spark(x: 240, y: 240) launch spark(x: 8, y: 0)
    launch spark(x: -0.001, y: 100) launch spark(x: 100, y: 240.001) vanish
    `)
  expect lines.size == 33
  expect lines[2] == "|* @{" ".repeat(57)}|"
  expect lines[3..31].all(line => line == "|{" ".repeat(60)}|")
  expect lines[31] == "|{" ".repeat(59)}*|"
}

test "positions are exact" {
  expect first_frame(:positions, "turn to 30 accelerate 1.5")[1]
    == "  main at 120.75,58.701 heading 30 speed 1.5 size 2"
}
