// Times on the roast's clock, as the page writes them.

// Stands for something that never happened.
pub const dash = "–"

pub fn text(seconds: Int) -> Text { "{seconds / 60}:{(seconds % 60).zero_pad(2)}" }

pub fn text_or_dash(seconds: Int?) -> Text { text(seconds else return dash) }

test text_or_dash {
  0    => "0:00"
  67   => "1:07"
  600  => "10:00"
  none => "–"
}
