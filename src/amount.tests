test parse_amount {
  "20m"   => 20
  "1h30m" => 90
  "120s"  => 2
}

test "an amount is whole minutes above 0" {
  expect parse_amount(each("", "20", "0m", "-1h", "90s")) fails :unsuitable
}

test "wherever a dot stands it's refused, and beside a digit it's a decimal point" {
  text = each("30m", "+1h30m0s", "1d12h", "30min", "PT1H30M", "P1DT2H")
  expect parse_amount(text) succeeds
  for at in 0..=text.size {
    is_beside_digit = at > 0 and text[at - 1].is_digit() or at < text.size and text[at].is_digit()
    if is_beside_digit {
      expect parse_amount("{text[..at]}.{text[at..]}") fails :decimal_point
    } else {
      expect parse_amount("{text[..at]}.{text[at..]}") fails :unsuitable
    }
  }
}
