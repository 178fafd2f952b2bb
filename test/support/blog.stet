// What scale.stet and starvation.stet have in common. The package's claims are proved again for
// each set of types that a script uses, so sharing these also saves a minute or two of proving.

import rounds

pub type Name = posts | users | shard(Int)
pub data Down {}
pub type Task = rounds.Task<Name, Int, Int, Down>

pub fn numbers(count: Size) -> List<Int> { List.filled_by(count, n => n) }
