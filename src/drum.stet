// The drum's geometry. Every track has a head of its own, so only a word's sector decides how long
// the machine waits for it. Time is counted in word times, and sector 0 is arriving at time 0.

pub const sectors = 64
pub const tracks = 64
pub const capacity = sectors * tracks
pub const word_time = 250us

pub type Sector = Int where 0 <= it < sectors
pub type Track = Int where 0 <= it < tracks

// Addresses run along a track, and then on to the next track.
pub type Address = u16 where it < capacity

pub inline fn address(track: Track, sector: Sector) -> Address {
  claim track_of(result) == track and sector_of(result) == sector

  u16(track * sectors + sector)
}

pub inline fn sector_of(at: Address) -> Sector { Int(at) % sectors }

pub inline fn track_of(at: Address) -> Track { Int(at) / sectors }

// Returns the sector that's this many on from sector 0, or back from it.
pub inline fn wrap(count: Int) -> Sector {
  claim result == count.floor_mod(sectors)

  count & (sectors - 1)
}

// Returns how many word times pass, from `now`, until `sector` arrives at the heads.
pub inline fn wait(now: Size, sector: Sector) -> Sector {
  // The sector has arrived after that wait, and no shorter wait would do.
  claim (now + result) % sectors == sector
  claim every shorter in 0..result { (now + shorter) % sectors != sector }

  (sector - now).floor_mod(sectors)
}

test wait {
  10, 10 => 0
  10, 13 => 3
  11, 10 => 63
  130, 1 => 63
  127, 0 => 1
}

expect address(2, 5) == 133
