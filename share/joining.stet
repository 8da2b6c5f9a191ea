// Whether people can create their own accounts. If not, a manager has to invite each of them, which
// suits a history that nobody can take a stranger's lines out of.
pub const anyone_may_join = false
