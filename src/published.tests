// The claims say that a calendar is saved at `path`, but can't look inside a Path.
test "an apartment's file is named by its whole number" (number: Apartment) {
  apartment: Apartment = each(number, "0901", "901", "12B-1201", "-")
  expect path("out", apartment).display() == "out/{apartment}.ics"
}
