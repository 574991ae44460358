import zone

const first_second = -62_167_219_200
const last_second = 253_402_300_799

type Seconds = Int where first_second <= it <= last_second

expect format(Moment.from_seconds(1_799_218_923)) == "20270106T070203Z"

test "a time is written as strftime writes it" (seconds: Seconds) {
  moment = Moment.from_seconds(seconds)
  expect format(moment) == zone.format("%Y%m%dT%H%M%SZ", moment)
}

test "only the whole seconds of the years 0 to 9999 fit" {
  expect fits(Moment.from_seconds(each(first_second, -1, 0, last_second)))
  expect not fits(Moment.from_seconds(each(first_second - 1, last_second + 1)))
  expect not fits(Moment.epoch() + 1us)
}

test "a time that's malformed, or that doesn't exist, is refused" {
  expect parse(each("", "20270106T070203", "20270106 070203Z", "2027+106T070203Z")) == none
  expect parse(each("20270229T070203Z", "20270106T240000Z", "20270106T070260Z")) == none
}
