// A player, once all the lines about them have been read.
import ./form { Form }
import ./instrument { Instrument }
import ./phrase { Phrase }

pub data Player { name: Text, instrument: Instrument, melody: Phrase }

// The melody doesn't outlast the form's last bar.
pub spec fn Player.ends_within(self, form: Form) -> Bool {
  phrase.total_ticks(@melody.events) <= form.beats.value() * @melody.ticks_per_beat.value()
}
