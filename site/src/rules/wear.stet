// How long a bubble lasts. Wear is counted in hundredths of a millisecond spent under water.
import ./circle { Radius }

// A bubble of radius 100 lasts 90 seconds under water, and one of 300 lasts half as long.
pub fn lifespan(radius: Radius) -> Int { 1_800_000_000 / (radius + 100) }

// No bubble wears more slowly than it would under water.
pub fn longest_life_ms(radius: Radius) -> Int { lifespan(radius) / 100 }

pub proof fn smaller_bubbles_last_longer(small: Radius, large: Radius) {
  require small < large
  claim lifespan(small) > lifespan(large)
}

// The wear in one millisecond. Sun, wind and rain only reach what stands out of the water.
pub fn wear_rate(dry_share: F64, harshness: F64) -> Size {
  claim 100 <= result <= 1000

  (100.0 + 100.0 * (harshness - 1.0) * dry_share).round().to_int_clamped(100, 1000)
}

expect lifespan(100) == 90_000 * 100 and lifespan(300) == 45_000 * 100
expect wear_rate(0.0, 2.6) == 100 and wear_rate(0.5, 2.6) == 180 and wear_rate(1.0, 2.6) == 260
