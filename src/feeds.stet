// The site, which has a feed such as KEY.ics for each tenancy, and is served to anyone who asks.
// No message gives a path there, since that could hold a key.
import io
import system { FsError }

// The site holds one of the command's operands, or might for all that can be told.
pub type UnsafeSite = holds(Text) | may_hold(Text, FsError)

UnsafeSite is Shown {
  fn text(self) -> Text {
    match self {
      :holds(operand) => "SITE can't be or contain {operand}, which would then be public"
      :may_hold(operand, reason) => "couldn't tell whether SITE contains {operand}: {reason}"
    }
  }
}

// Neither path has to exist yet.
pub fn check_outside(site: Path, operand: Str, path: Path) {
  is_held = holds(site, path) catch e { fail UnsafeSite.may_hold(operand, e.reason) }
  if is_held { fail UnsafeSite.holds(operand) }
}

fn holds(site: Path, path: Path) -> Bool {
  // An input that comes through a pipe has no full path to compare.
  if io.stat(path) is some(found) and found.kind is not :file | :folder { return false }

  (io.is_same_file(path, site)
      or io.is_within(path, site)) catch io.Error { reason: :not_folder, .. } {
    false
  }
}
