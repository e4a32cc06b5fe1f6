// What the tests of several modules share. MIDI files are in midi_files.tests.
import ./design
import ./recording { Recording }
import ./timeline { Action, Cursor, Event, Timeline }
import ./tuning { Tuning }

pub const parlor: Str = embed "../examples/parlor.design"
pub const parlor_tuning: Tuning = Tuning(design.parse(parlor))

pub fn events_in(timeline: Timeline) -> List<Event> {
  var events = List<Event>(), cursor = Cursor()
  timeline.read_until(1 << 40, edit cursor, event => events.push(event))
  events
}

// The same events as pairs, which are shorter to write out.
pub fn timed_actions(timeline: Timeline) -> List<(Int, Action)> {
  events_in(timeline).map(event => (Int(event.frame), event.action))
}

pub fn wav_of(recording: Recording) -> List<u8> {
  var file = List<u8>()
  recording.record(bytes => file.extend(bytes))
  file
}
