import ./samples { day, lamp_and_bulb }
import ./timeline { before_any_date, last_day }

// Returns the day until which a lot of bulbs from each of these days is in time.
fn bulbs_until(days: [Int], closed: [Int]) -> List<Int> {
  calendar = Calendar(closed.map(day))
  days.map(each => Int(calendar.in_time_until(lamp_and_bulb()[1], each)))
}

test "a lot covers the closed days that follow it, whether its own day is open or closed" {
  expect bulbs_until([5, 6, 7, 8, 9], closed: [7, 8]) == [5, 8, 8, 8, 9]
}

test "one open day breaks a run" {
  expect bulbs_until([0, 2, 3], closed: [1, 2, 4, 5]) == [2, 2, 5]
}

test "closed days may be in any order, and repeated" {
  expect bulbs_until([6, 7], closed: [9, 7, 8, 7]) == [9, 9]
}

test "no day is closed unless it's listed" {
  expect bulbs_until([1, 2, 3, 4, 5, 6, 7], closed: []) == [1, 2, 3, 4, 5, 6, 7]
}

test "the first and last dates can be closed" {
  first = before_any_date + 1
  expect bulbs_until([first, last_day - 1, last_day], closed: [last_day, first, first + 1])
    == [first + 1, last_day, last_day]
}

test "an assembly covers only its own day" {
  expect Calendar([day(7), day(8)]).in_time_until(lamp_and_bulb()[0], 6) == 6
}
