// The units are chosen so that a power times a time is an energy, with nothing to round.

// In nanojoules. The largest is about 9 gigajoules, and a handheld's battery is about 50
// kilojoules.
pub type Energy = Int where it >= 0

// In microwatts, which are nanojoules per millisecond.
pub type Power = Int where it >= 0

pub type Millis = Int where it >= 0

pub type Period = Int where it >= 1
