// The messages that more than one subject expects, without the prefix that `complaint` adds.

pub fn mass_cancel(canceled: Int, total: Int) -> Text {
  "the list may be cut short, since it would cancel {canceled} events, with {total} confirmed and "
    + "not yet begun. If that's right, run again with --allow-mass-cancel"
}

pub fn strays_in_site(count: Str) -> Text {
  "SITE has {count} named like an apartment's calendar, whose address anyone can guess"
}
