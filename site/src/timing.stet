// Times on the roast's clock, as the page writes and reads them.

// Stands for something that never happened.
pub const dash = "–"

pub fn text(seconds: Int) -> Text { "{seconds / 60}:{(seconds % 60).zero_pad(2)}" }

pub fn text_or_dash(seconds: Int?) -> Text { text(seconds else return dash) }

test text_or_dash {
  0    => "0:00"
  67   => "1:07"
  600  => "10:00"
  none => "–"
}

// Reads a time such as "1:20", or a count of seconds such as "80".
pub fn parse(typed: Str) -> Int? {
  (first, rest) = typed.trim().cut(':')
  number = try first.parse_digits(10)
  two_digits = rest else return number
  seconds = try two_digits.parse_digits(10)
  if two_digits.size != 2 or seconds >= 60 { return none }
  (try number.checked_mul(60)).checked_add(seconds)
}

test parse {
  "1:20"                   => 80
  " 10:01 "                => 601
  "80"                     => 80
  ""                       => none
  "1:5"                    => none
  "1:60"                   => none
  "-0:30"                  => none
  "1.5"                    => none
  "1:20:00"                => none
  "9223372036854775807:00" => none
}
