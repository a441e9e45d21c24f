// The moon's age, as the page writes it.
import ./rules/ground { Stop }

pub fn text_of(stop: Stop) -> Text {
  (hours, minutes, seconds) = (stop / 3600, stop / 60 % 60, (stop % 60).zero_pad(2))
  if hours == 0 { "{minutes}:{seconds}" } else { "{hours}:{minutes.zero_pad(2)}:{seconds}" }
}

test text_of {
  0       => "0:00"
  125     => "2:05"
  3599    => "59:59"
  3600    => "1:00:00"
  3725    => "1:02:05"
  360_000 => "100:00:00"
}
