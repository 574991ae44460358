// Reads the register of tenancies. One bad line spoils all of it, since a line that was skipped
// would withdraw a feed.
import io
import ./calendars { Apartment }
import ./cells { BadLine, Problem }
import ./feed_keys { FeedKey }
import ./reminders { Choice, Minutes, Reminder, Reminders, usual_reminder }
import ./sheets { Sheet }
import ./tenancies { Tenancies, Term }

// One line of the register: a tenancy's term, with its key and its reminder.
pub data Row { apartment: Apartment, term: Term, key: FeedKey, reminder: Reminder, line: Int }

pub type Register { pub readonly rows: List<Row> = [] }
  claim @rows.all_distinct(row => row.key)
  // An apartment never has two tenants at once.
  claim every j in 0..@rows.size {
    every i in 0..j { not @rows[i].shares_time_with(@rows[j]) }
  }
  // A run prints apartments, so none has a key in it, even in capitals.
  claim every row in @rows { has_no_key(row.apartment) }

spec fn has_no_key(apartment: Apartment) -> Bool {
  every key: FeedKey { not apartment.lower_ascii().contains(key) }
}

spec fn Row.shares_time_with(self, other: Row) -> Bool {
  @apartment == other.apartment
    and any moment: Moment { @term.includes(moment) and other.term.includes(moment) }
}

pub fn Register.apartments(self) -> List<Apartment> { @rows.map(row => row.apartment) }

pub fn Register.tenancies_of(self, apartment: Apartment) -> Tenancies {
  Tenancies { terms: @rows.filter(row => row.apartment == apartment).map(row => row.term) }
}

pub fn Register.reminders_of(self, apartment: Apartment) -> Reminders {
  own = @rows.filter(row => row.apartment == apartment)
  Reminders { choices: own.map(row => Choice { term: row.term, reminder: row.reminder }) }
}

// A tenancy has just the moments of its own term.
pub proof fn holds_its_term(register: Register, mine: Row, moment: Moment) {
  require register.rows.has(mine)

  claim (register.tenancies_of(mine.apartment).at(moment) == mine.term)
    == mine.term.includes(moment)

  terms = register.tenancies_of(mine.apartment).terms
  prove every term in terms {
    term == mine.term or not (term.includes(moment) and mine.term.includes(moment))
  }
}

// A booking gets the reminder in its own tenancy's row, or an hour's if the apartment is vacant.
pub proof fn reminds_as_chosen(register: Register, apartment: Apartment, start: Moment) {
  spec reminder = register.reminders_of(apartment).at(start)
  claim every row in register.rows {
    if row.apartment == apartment and row.term.includes(start) { reminder == row.reminder }
  }

  claim reminder == :ahead(60)
    or any row in register.rows { row.apartment == apartment and row.term.includes(start) }
}

// A calendar is updated by its tenancies and their reminders alone, so changing keys changes no
// event.
pub proof fn keys_make_no_difference(one: Register, other: Register, apartment: Apartment) {
  require one.rows.map(row => (row.apartment, row.term))
    == other.rows.map(row => (row.apartment, row.term))

  claim one.tenancies_of(apartment) == other.tenancies_of(apartment)
  claim if one.rows.map(row => row.reminder) == other.rows.map(row => row.reminder) {
    one.reminders_of(apartment) == other.reminders_of(apartment)
  }

  same_terms(one.rows, other.rows, apartment)
}

proof fn same_terms(one: [Row], other: [Row], apartment: Apartment) {
  require one.size == other.size
  require every at, row in one {
    row.apartment == other[at].apartment and row.term == other[at].term
  }

  claim one.filter(row => row.apartment == apartment).map(row => row.term)
    == other.filter(row => row.apartment == apartment).map(row => row.term)

  claim if (every at, row in one { row.reminder == other[at].reminder }) {
    one
        .filter(row => row.apartment == apartment)
        .map(row => Choice { term: row.term, reminder: row.reminder })
      == other
        .filter(row => row.apartment == apartment)
        .map(row => Choice { term: row.term, reminder: row.reminder })
  }

  if one.size > 0 {
    same_terms(one[..one.size - 1], other[..other.size - 1], apartment)
  }
}

pub data Unusable { reason: Text }

Unusable is Shown {
  fn text(self) -> Text { "the register: {@reason}" }
}

pub fn load(file: Path) -> Register {
  text = io.read_text(file) catch e { fail Unusable { reason: "{e.reason}" } }
  parse(text) catch e { fail Unusable { reason: "{e}" } }
}

const columns: List<Text> = ["apartment", "from", "until", "key"]

pub fn parse(text: Str) -> Register {
  var sheet = Sheet.open(text, columns, optional: ["remind"])
    else fail BadLine { line: 1, problem: :bad_register_header }
  var register = Register {}
  while sheet.next() {
    register.add(parse_row(sheet)) catch problem { fail BadLine { line: sheet.line(), problem } }
  }

  // If `until` is the last column, a row that's cut short could be read as having no end.
  if not text.ends_with("\n") {
    fail BadLine { line: text.lines().size, problem: :unended_register }
  }

  register
}

fn parse_row(sheet: Sheet) -> Row {
  apartment = cells.apartment(sheet)

  // The report names apartments, so it would print a key that was pasted in the wrong column.
  if feed_keys.could_be_in(apartment.lower_ascii()) { fail Problem.misplaced_key }

  from = cells.date(sheet, "from")
  until = if sheet.cell("until").is_empty() { none } else { some(cells.date(sheet, "until")) }
  if until is some(last_day) and last_day < from { fail Problem.ends_too_soon }

  key = FeedKey.of(sheet.cell("key")) else fail Problem.bad_key
  reminder = parse_reminder(sheet.optional_cell("remind") else "")
  Row { apartment, term: Term.from_dates(from, until), key, reminder, line: sheet.line() }
}

fn parse_reminder(text: Str) -> Reminder {
  if text.is_empty() { return usual_reminder }
  if text.equals_no_case_ascii("off") { return :off }

  number = text.parse_digits(10) else fail Problem.bad_reminder
  :ahead(Minutes.of(number) else fail Problem.bad_reminder)
}

fn Register.add(edit self, take added: Row) {
  proved require has_no_key(added.apartment)

  if @rows.any(row => row.key == added.key) { fail Problem.repeated_key }
  if @rows.any(row => row.apartment == added.apartment and row.term.overlaps(added.term)) {
    fail Problem.shared_day
  }

  @rows.push(added)
}
