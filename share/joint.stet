// How many other teams a draft's coaches may invite.
pub const max_guests = 9
