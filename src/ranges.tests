// The ranges that tests draw small numbers from. One that only suits one test is declared beside
// it.

pub type Little = Int where 0 <= it <= 4
pub type Few = Int where 1 <= it <= 4
pub type Handful = Int where 1 <= it <= 8
pub type Several = Int where 0 <= it <= 12
pub type Early = Int where 0 <= it <= 80   // A tick.
pub type Length = Int where 1 <= it <= 60  // A number of ticks.
