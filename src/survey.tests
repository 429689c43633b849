fn clear(pixels: Pixels, tightest: Frames?) -> Verdict { :clear(Room { pixels, tightest }) }

test "no route is worst, then aiming, then the least room, whatever the seeds and their order" {
  worst_first: List<Verdict> = [
    :trapped(0),
    :trapped(900),
    :aims(0),
    :aims(900),
    clear(0, 900),
    clear(1, 0),
    clear(19, 5),
    clear(20, none),
  ]

  at = each(0..worst_first.size - 1)
  worse = Entry { seed: each(-1, 1), verdict: worst_first[at] }
  better = Entry { seed: 0, verdict: worst_first[each(at + 1..worst_first.size)] }
  expect summarize([worse, better], 0).worst_seed == worse.seed
  expect summarize([better, worse], 0).worst_seed == worse.seed
}

test "a tie goes to the lowest seed, and the tightest frame doesn't break it" {
  verdicts: List<Verdict> = [:trapped(5), :aims(5), clear(20, none)]
  verdict = verdicts[each(0..3)]
  expect summarize([Entry { seed: -2, verdict }, Entry { seed: 1, verdict }], 0).worst_seed == -2

  entries = [
    Entry { seed: 1, verdict: clear(3, 5) },
    Entry { seed: 2, verdict: clear(3, each(4, 6)) },
  ]
  expect summarize(entries, 0).worst_seed == 1
}

test "a fight passes if it has at least the room that's needed" {
  verdicts: List<Verdict> = [:trapped(30), :aims(30), clear(0, 30), clear(4, 30), clear(20, none)]
  entries = List.filled_by(verdicts.size, seed => Entry { seed, verdict: verdicts[seed] })
  (need, passed) = each((0, 3), (1, 2), (4, 2), (5, 1), (20, 1))
  expect summarize(entries, need) == Summary { passed, total: 5, worst_seed: 0 }
}
