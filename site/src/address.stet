// The sea that the page's address names. challenge.stet reads and writes the rest of an address.
import crc
import router
import ./rules/sea { Sea }

// An address such as /?sea=42 gives everyone who opens it the same waves.
pub fn sea_in_address() -> Sea {
  Sea { seed: router.query("sea").map(name => seed_named(name)) else u16(Random.below(65_536)) }
}

// A name that isn't itself a seed still stands for one sea.
fn seed_named(name: Str) -> u16 {
  if name.to_int() is some(number) and u16.of(number) is some(seed) { return seed }
  u16.wrap(crc.crc32(0, name))
}

// This drops any challenge from the address.
pub fn name_sea_in_address(sea: Sea) { router.replace("/?sea={sea.seed}") }
