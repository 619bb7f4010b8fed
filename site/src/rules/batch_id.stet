// How one batch is told from another.

// Ids count up in the order that batches are added, and none is used twice. So an entry for a
// deleted batch can't reach a new one that has its name.
pub type Id = Int

pub const first_id: Id = 1
