// Whether people can create their own accounts. A second account would be a second allowance, so
// a manager has to invite each of them.
pub const anyone_may_join = false
