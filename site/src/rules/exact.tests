fn exact(text: Str) -> Exact { read_exact(text) else panic("{text} isn't a number") }

fn thousandths(number: Exact) -> (Text, Bool) {
  rounded = number.times(Integer.from_int(1000)).rounded()
  ("{rounded.value}", rounded.is_changed)
}

test "halves go away from zero, and what's just short of a half doesn't" {
  (text, value, is_changed) = each(
    ("0.5005", "501", true),
    ("-0.5005", "-501", true),
    ("0.50049999999999999999999", "500", true),
    ("5005E-4", "501", true),
    ("-.0004", "0", true),
    ("0.007", "7", false),
    ("+1.e+3", "1000000", false),
    ("1e20", "100000000000000000000000", false),
    ("0e999999999", "0", false),
    ("1e-999999999", "0", false),
  )
  expect thousandths(exact(text)) == (value, is_changed)
}

test "only numbers are read" {
  expect read_exact(each("", "-", ".", "e", "1e", "1.2.3", "1.-2", "nan", "inf", "1e999")) is none
}

test "a point between two numbers is rounded to the nearest, by a sum in whole numbers" (
  from: i8,
  to: i8,
  done: u8,
  left: u8,
) {
  parts = Int(done) + left + 1
  found = exact("{from}e-1").toward(exact("{Int(to) * 10}e-2"), done, parts).rounded()
  (top, bottom) = (Int(from) * parts + (Int(to) - from) * done, 10 * parts)
  expect found.value.to_int() == top.sign() * ((2 * top.abs() + bottom) / (2 * bottom))
  expect found.is_changed == (top % bottom != 0)
}
