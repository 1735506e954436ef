pub fn share_of(text: Str) -> Share { Share.parse(text) else panic("that isn't a share") }

fn calf_of(sire: Str, dam: Str) -> Text { average(share_of(sire), share_of(dam)).fraction() }

test "a share is read in its lowest terms" {
  expect share_of(each("7/8", " 14 / 16 ")).fraction() == "7/8"
  expect share_of(each("1", "4/4")).fraction() == "1"
  expect share_of(each("0", "0/8")).fraction() == "0"
}

test "anything but a fraction from 0 to 1 is refused" {
  expect Share.parse(each("", "/", "1/", "9/8", "2", "1/0", "0/0", "-1/2", "0.5", "1/2/3")) is none
}

test "a calf's share is the average of its parents'" {
  expect calf_of("1", "0") == "1/2"
  expect calf_of("1", "7/8") == "15/16"
  expect calf_of("3/4", "1/4") == "1/2"
  expect calf_of("5/8", "5/8") == "5/8"
  expect calf_of("1/3", "1/2") == "5/12"
  expect calf_of("1", "1") == "1" and calf_of("0", "0") == "0"
}

test "a hundred generations of purebred bulls never make a purebred" {
  var share = share_of("0")
  for _ in 0..100 { share = average(share_of("1"), share) }
  expect share.fraction() == "1267650600228229401496703205375/1267650600228229401496703205376"
  expect share.percent() == "99.999…%" and share.whole_percent() == 99 and not share.is_whole()
}

test "a percentage says when it has been cut short" {
  shown = ["1", "0", "1/2", "1/10", "7/8", "31/32", "63/64", "2/3", "1/1000000"].map(
    text => share_of(text).percent()
  )
  expect shown
    == ["100%", "0%", "50%", "10%", "87.5%", "96.875%", "98.437…%", "66.666…%", "0.000…%"]
}

test "the average is in lowest terms, and lies between the parents" (a: u8, b: u8, c: u8, d: u8) {
  sire = share_of("{a}/{Int(a) + b + 1}")
  dam = share_of("{c}/{Int(c) + d + 1}")
  calf = average(sire, dam)
  expect calf.numerator.gcd(calf.denominator) == Nat.from_u64(1)
  expect calf == average(dam, sire)
  expect sire.is_less_than(calf) == calf.is_less_than(dam)
  expect sire.is_less_than(dam) == ((Int(a) * (Int(c) + d + 1)) < Int(c) * (Int(a) + b + 1))
}

test "a percentage reads back as the share, cut at three decimals" (a: u16, b: u16) {
  (top, bottom) = (Int(a), max(1, Int(a) + b))
  shown = share_of("{top}/{bottom}").percent()
  (digits, more) = (shown.strip_suffix("%") else never).cut_text("…")
  (whole, decimals) = digits.cut('.')
  expect "{whole}{(decimals else "").pad_end(3, '0')}".to_int() == top * 100_000 / bottom
  expect (more is none) == (top * 100_000 % bottom == 0)
}

test "the longest share that can be typed reads back, and isn't taken for a purebred" {
  longest = "99999999999999999998/99999999999999999999"
  expect share_of(longest).fraction() == longest and share_of(longest).percent() == "99.999…%"
  expect Share.parse("1/100000000000000000000") is none
}
