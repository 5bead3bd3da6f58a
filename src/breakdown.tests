test "a comparison shows what's still spent and what was recovered" {
  (naive, annealed) = ([64 * 2600, 64 * 100], [64 * 650, 64 * 300])
  text = comparison("By part", ["better", "worse"], naive, annealed, :annealed)
  expect text == """
      By part                          naive  annealed  █ still spent  ░ recovered
        better                         2,600       650  ██████▌░░░░░░░░░░░░░░░░░░░
        worse                            100       300  ███
        in all                         2,700       950

    """
}

test "the histogram's ranges cover each wait once" {
  wait = each(0..64)
  expect Wait.all.count(range => range.from <= wait < range.until) == 1
}

test "the histogram shows each range's share of the accesses" {
  var naive = List.filled(64, 0), annealed = List.filled(64, 0)
  naive[63] = 3
  (annealed[0], annealed[7], annealed[8]) = (1, 1, 1)
  expect wait_histogram(naive, annealed, :annealed) == """
      Each wait             naive                      annealed
        none                  0%                        33% ███████
        under 1/8 turn        0%                        33% ███████
        1/8 to 1/2 turn       0%                        33% ███████
        1/2 to 7/8 turn       0%                         0%
        only just missed    100% █████████████████████   0%

    """
}
