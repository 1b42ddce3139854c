// Those who may rake a heap: the player, and each salter of the crew.

pub const crew_size = 4

// A salter goes by its number in the crew.
pub type SalterId = Int where 0 <= it < crew_size
pub type Raker = player | salter(SalterId)
