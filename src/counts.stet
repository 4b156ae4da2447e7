// How many there are of something: results in a total, days in a window or a ban, players on a
// page or rivals on each side. A page's number is one too. The product of two still fits in 64
// bits.
pub type Count = Int where 1 <= it <= 1_000_000_000
