import ./samples

test "a price is what a full recalculation gives, however large the counts" (seed: Int) {
  program = samples.tangle(seed)

  // The larger one splits a link into several passages.
  profile = samples.repeated(Profile.of(program), each(u32(1), 50_000))
  links = Links.new(Pieces.of(program), profile)
  var layout = samples.shuffled_except_tables(program, seed), spots: Spots = [0; capacity]
  for word in 0..capacity { spots[word] = u8(layout.sector_of(u16(word))) }
  for n, word in links.movable {
    (from, cost) = (layout.sector_of(word), profile.waiting(layout))
    to = drum.wrap(seed % 64 + 7 * n)
    price = links.price(spots, word, from, drum.wait(from, to), _ => {})
    layout.swap(layout.addresses[word], layout.vacancy(to) else panic("the drum is nearly empty"))
    spots[word] = u8(to)
    expect price == profile.waiting(layout) - cost
  }
}
