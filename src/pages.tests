fn expect_plain_digits(number: Size) {
  var page = Page()
  page.start_line(0)
  page.add_number(number)
  page.add(" ")
  page.add_money(number)
  expect page.finish() == "{number} {number / 100}.{number / 10 % 10}{number % 10}".bytes
}

test "numbers of every length are written plainly" {
  for power in 0..=16 {
    for number in [10.pow(power) - 1, 10.pow(power), 10.pow(power) + 1] {
      expect_plain_digits(number)
    }
  }
}

test "any number is written plainly" (number: u32, shift: u8) {
  expect_plain_digits(number >> Int(shift % 32))
}
