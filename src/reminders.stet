// When a tenant is reminded that a booking is about to start.

pub type Minutes = Int where 5 <= it <= 1440
pub type Reminder = ahead(Minutes) | off

// This is for whoever hasn't chosen.
pub const usual_reminder: Reminder = :ahead(60)
