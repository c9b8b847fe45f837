// The council that this copy of the app serves.
pub const name = "Marrowby"
pub const council = "Marrowby Town Council"
pub const time_zone = "Europe/London"
