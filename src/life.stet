// How long a page lives, and a logarithmic scale that holds any life in two bytes.

const max_exponent = 60

// The life of a page that isn't expected to be overwritten or trimmed. No real age comes near it.
pub const lasting = 1 << max_exponent

// The number of host writes from a page's own to the one that replaces it. A trim ends a life too,
// as if the next write had replaced the page.
pub type Life = Int where 1 <= it <= lasting

// How long a page is expected to live, and whether the host gave that life.
pub data Prediction { life: Life, is_given: Bool }

const fraction_bits = 8
pub const levels_per_doubling = 1 << fraction_bits
pub const lasting_level = max_exponent * levels_per_doubling

// A life as a tiny float: its exponent, and then the eight bits that follow its leading one.
pub type Level = Int where 0 <= it <= lasting_level

// Rounds down, by less than one part in 256.
pub fn level_of(life: Life) -> Level {
  exponent = life.bit_width() - 1
  mantissa = (life << (max_exponent - exponent)) >> (max_exponent - fraction_bits)
  exponent * levels_per_doubling + mantissa - levels_per_doubling
}

pub fn life_at(level: Level) -> Life {
  exponent = level / levels_per_doubling
  mantissa = levels_per_doubling + level % levels_per_doubling
  (mantissa << (max_exponent - fraction_bits)) >> (max_exponent - exponent)
}
