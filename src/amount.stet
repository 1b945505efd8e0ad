// Amounts of time, as they're written in a sun time, a `delay` line or a clock change.
import time
import ./source { Line, Mistake }

// Each use of an amount has its own limits, and refuses one outside them as `unsuitable` too.
pub type AmountError = decimal_point | unsuitable

// Reads an amount such as 1h or 30m, as whole minutes above 0.
pub fn parse_amount(text: Str) -> Int {
  // 1.30h looks like an hour and a half, and would be 78 minutes.
  if has_decimal_point(text) { fail AmountError.decimal_point }
  duration = time.parse_duration(text) else fail AmountError.unsuitable
  if duration <= 0s or duration.micros() % 60_000_000 != 0 { fail AmountError.unsuitable }
  duration.seconds() / 60
}

// A dot with no digit beside it, as in `1h.`, is only a full stop.
fn has_decimal_point(text: Str) -> Bool {
  for at in 1..text.size {
    if (text[at - 1], text[at]) is ('0'..='9', '.') | ('.', '0'..='9') { return true }
  }

  false
}

// `expected` says what the word with the amount should have been.
pub fn AmountError.mistake(self, line: Line, word: Str, expected: Str) -> Mistake {
  match self {
    :decimal_point => line.mistake(
      "`{word}` has a decimal point, so write the amount in whole hours and minutes, such as 20m or 1h30m"
    )
    :unsuitable => line.mistake("`{word}` isn't {expected}")
  }
}
