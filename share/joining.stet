// Whether people can create their own accounts. Here a manager invites each of them, since an
// account stands for someone who lives or works in the building.
pub const anyone_may_join = false
