import ./almanac
import ./builder { Builder }
import ./plain_annealer { Outcome }
import ./profile { Transition }
import ./samples
import ./sun { Place }

// Anneals a program, checks everything that has to hold of the result, and returns its cost.
fn checked_cost(program: Program, moves: Size, seed: Int, sheet: Layout? = none) -> Int {
  var stages = List<Stage>()
  annealed = anneal(program, Profile.of(program), sheet, moves, seed, stage => stages.push(stage))
  expect annealed.cost == samples.emulated_waiting(program, annealed.layout)
  expect annealed.cost <= samples.emulated_waiting(program, program.naive_layout())
  if sheet is some(given) {
    expect annealed.cost <= samples.emulated_waiting(program, given)
  }

  expect stages.all(stage => annealed.cost <= stage.cost)
  expect stages.sum(stage => stage.tried) == moves
  expect Set.of(annealed.layout.addresses).size == drum.capacity
  expect samples.tables_are_whole(program, annealed.layout)
  expect samples.printed(program, annealed.layout) == samples.printed_naively(program)
  annealed.cost
}

type FewMoves = Size where it <= 3000

test "annealing does no harm, however full the drum is" (moves: FewMoves, seed: Int) {
  sample = samples.two_tables()
  _ = checked_cost(
    each(sample, samples.crowded(sample, 0), samples.crowded(sample, 9)),
    moves,
    seed,
  )
}

fn expect_the_plain_outcome(
  program: Program,
  profile: Profile,
  moves: Size,
  seed: Int,
  sheet: Layout? = none,
) {
  var stages = List<(Int, Int)>()
  fast =
    anneal(program, profile, sheet, moves, seed, stage => stages.push((stage.kept, stage.cost)))
  expect Outcome { stages, addresses: fast.layout.addresses, cost: fast.cost }
    == plain_annealer.anneal(program, profile, sheet, moves, seed)
}

test "a generated program anneals just as it does plainly" (moves: FewMoves, seed: Int) {
  tangle = samples.tangle(seed)
  program = each(tangle, samples.crowded(tangle, 0), samples.crowded(tangle, 70))
  expect_the_plain_outcome(program, Profile.of(program), moves, seed)
}

test "a profile whose counts are too large for a passage anneals just as it does plainly" (
  moves: FewMoves,
  seed: Int,
) {
  program = samples.tangle(seed)
  expect_the_plain_outcome(program, samples.repeated(Profile.of(program), 10_000), moves, seed)
}

// `two_tables` has 13 instructions, tables at 13 and 83, and then three numbers.
const linked_words: [u16] = [0, 1, 2, 12, 13, 14, 77, 82, 83, 84, 85, 87]
type LinkedWord = Size where it < linked_words.size
type Count = u32 where 1 <= it <= 200_000
type MadeUpSteps = List<(LinkedWord, LinkedWord, u8, Count)> where it.size <= 30

// No run has these: words that lead to themselves, tables that lead to each other, and words that
// are left more often than they're reached.
test "a made-up profile anneals just as it does plainly" (steps: MadeUpSteps, seed: Int) {
  sample = samples.two_tables()
  transitions = steps.map(((from, to, gap, count)) => {
    Transition { from: linked_words[from], to: linked_words[to], gap, count }
  })

  program = each(sample, samples.crowded(sample, 5))
  expect_the_plain_outcome(program, Profile { transitions }, 600, seed)
}

test "the almanac anneals just as it does plainly" {
  set_time_limit(120s)
  place = each(almanac.greenwich, Place { latitude: -78.0, longitude: 166.7, zone: 12.0 })
  program = almanac.build(almanac.Request { year: 2024, month: 8, place })
  expect_the_plain_outcome(program, Profile.of(program), 40_000, -7)
}

fn straight_code() -> Program {
  var code = Builder.new()
  code.routine_is("sum")
  start = code.here()
  for n in 0..40 { code.multiply(:constant(i32(n))) }
  code.halt()
  code.finish(start)
}

test "straight code with its own constants need never wait" {
  expect checked_cost(straight_code(), 60_000, each(1, 2, 3)) == 0
}

test "a program of one instruction has nothing to move" {
  var code = Builder.new()
  code.routine_is("stop")
  start = code.here()
  code.halt()
  program = code.finish(start)
  expect anneal(program, Profile.of(program), none, 100, 1, _ => {}).cost == 0
}

test "a short annealing saves most of the almanac's waiting" {
  program = almanac.build(almanac.Request { year: 1957, month: 2 })
  naive = samples.emulated_waiting(program, program.naive_layout())
  expect checked_cost(program, 100_000, 1) < naive / 3
}

test "annealing from any sheet does no harm, and goes as it does plainly" (
  moves: FewMoves,
  seed: Int,
) {
  tangle = samples.tangle(seed)
  program = each(tangle, samples.crowded(tangle, 0), samples.crowded(samples.two_tables(), 9))
  sheet = samples.shuffled_with_tables(program, seed)
  _ = checked_cost(program, moves, seed, sheet)
  expect_the_plain_outcome(program, Profile.of(program), moves, seed, sheet)
}

test "a sheet that can't be bettered keeps every word where it was" {
  program = straight_code()
  profile = Profile.of(program)
  perfect = anneal(program, profile, none, 60_000, 1, _ => {}).layout

  var ties = 0
  again = anneal(program, profile, perfect, 60_000, 2, stage => {
    ties += Int(stage.kept > 0 and stage.cost == 0)
  })

  expect ties > 0 and again.layout.addresses == perfect.addresses
}

test "with no moves, a sheet gives way to the naive layout only if it loses" {
  program = samples.two_tables()
  (profile, naive) = (Profile.of(program), program.naive_layout())
  var signs = Set<Int>()
  for word in 0..program.size() {
    if program.tables.any(table => table.has(u16(word))) { continue }
    for sector in 0..drum.sectors {
      var sheet = copy naive
      sheet.swap(u16(word), drum.address(63, sector))
      extra = profile.waiting(sheet) - profile.waiting(naive)
      signs.add(extra.sign())
      expect anneal(program, profile, sheet, 0, 1, _ => {}).layout.addresses
        == if extra > 0 { naive.addresses } else { sheet.addresses }
    }
  }

  expect signs == Set.of([-1, 0, 1])
}

test "a seed repeats its layout" {
  program = samples.two_tables()
  layouts = [5, 5, 6].map(
    seed => anneal(program, Profile.of(program), none, 500, seed, _ => {}).layout.addresses
  )
  expect layouts[0] == layouts[1] and layouts[0] != layouts[2]
}

test "a rise is accepted less often as it outgrows the temperature" {
  program = samples.countdown()
  var annealer = Annealer.new(program, Profile.of(program), program.naive_layout(), 1)
  (rise, expected) = each((-5, 1000), (0, 1000), (100, 368), (300, 50), (5000, 0))
  var accepted = 0
  for _ in 0..1000 { accepted += Int(accepts(edit annealer.draws, rise, 100.0)) }
  expect (accepted - expected).abs() <= min(expected, 1000 - expected) / 3
}

test "the shortcut never changes the Metropolis rule's answer" {
  for zeros in 0..64 {
    for bits in [u64(0), u64(1) << (63 - zeros), u64.max_value() >> zeros] {
      for rise in 1..500 {
        fraction = F64(bits >> 11) / F64(1 << 53)
        expect is_lucky(bits, F64(rise), 10.0) == (fraction < (-F64(rise) / 10.0).exp())
      }
    }
  }
}
