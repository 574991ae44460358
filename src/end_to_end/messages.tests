// The messages that more than one subject expects, without the prefix that `complaint` adds.

pub fn mass_cancel(canceled: Int, total: Int) -> Text {
  "the list may be cut short, since it would cancel {canceled} events, with {total} confirmed and "
    + "not yet begun. If that's right, run again with --allow-mass-cancel"
}

pub fn strays_in_site(count: Str) -> Text {
  "SITE has {count} named like an apartment's calendar, whose address anyone can guess"
}

pub fn hidden_row(line: Int) -> Text {
  "line {line}: a quoted cell seems to run on into the next row, so look for a stray quote"
}

pub fn wrong_feed(line: Int) -> Text {
  "the register: line {line}: this key's feed in SITE is for another apartment. "
    + "If the row is right, give it a new key or delete that feed"
}

pub const looks_like_site = "FOLDER looks like a site, since it has a file that's named like a feed"
