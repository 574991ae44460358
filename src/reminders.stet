// When a tenant is reminded that a booking is about to start.
import ./tenancies { Term }

pub type Minutes = Int where 5 <= it <= 1440
pub type Reminder = ahead(Minutes) | off

// This is for whoever hasn't chosen.
pub const usual_reminder: Reminder = :ahead(60)

pub data Choice { term: Term, reminder: Reminder }

// What one apartment's tenants have chosen. It's kept apart from their Tenancies, so that the code
// that joins and matches bookings is never given it.
pub data Reminders { choices: List<Choice> = [] }

// Returns the reminder for a booking that starts then.
pub fn Reminders.at(self, start: Moment) -> Reminder {
  @choices.first_where(choice => choice.term.includes(start))?.reminder else usual_reminder
}
