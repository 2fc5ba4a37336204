// Whether people can create their own accounts. They can't, since everyone with an account sees
// when the others are due back.
pub const anyone_may_join = false
