// The season ticket's pages, which have days 1 to 10, 11 to 20, and so on.
import ./service { Day }

const days_a_page = 10

// The page that has this day. The very last one is short.
pub fn page_of(day: Day) -> List<Day> {
  claim result.has(day) and result[0] % 10 == 1
  claim result.size == min(10, Int.max_value() - result[0] + 1)
  claim every i, listed in result { listed == result[0] + i }

  first = day - (day - 1) % days_a_page
  List.filled_by(min(days_a_page, Int.max_value() - first + 1), i => first + i)
}

pub fn read_day(typed: Str) -> Day? { Day.of(try typed.trim().bytes.parse_digits(10)) }

test "a page runs from a day that ends in 1" {
  expect page_of(each(31, 37, 40)) == [31, 32, 33, 34, 35, 36, 37, 38, 39, 40]
  expect page_of(Int.max_value()).size == 7
}

test "only a whole number from 1 up is a day" {
  expect read_day(" 365 ") == 365 and read_day("9223372036854775807") == Int.max_value()
  expect read_day(each("0", "-3", "2.5", "soon", "", "1e3", "3 7", "9223372036854775808")) is none
}
