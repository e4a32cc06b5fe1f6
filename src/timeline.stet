// A performance's events, in order. At one frame, settings come first, then releases, then pedal
// moves, and then presses, and each of those keeps the order that it was added in.
import ./keyboard { Key, Pedal, Stagger }
import ./percussion { Harmonic }
import ./rotor { Switch }
import ./sliders { Sliders }
import ./wav { FrameCount }

pub type Action =
  | sliders(Sliders)
  | touch(Stagger)
  | percussion(Harmonic)
  | speaker(Switch)
  | release(Key)
  | pedal(Pedal)
  | press(Key)

pub data Event { frame: Size, action: Action }

// A release, a pedal move or a press. Nearly all events are these, so they're kept apart, in five
// bytes each.
type Stroke { frame: u32, code: u8 }

// Each kind of stroke has a range of codes, in that order. Its key, or the pedal's position, is
// added to the start of the range.
const codes_per_kind = 64
const first_pedal_code = codes_per_kind
const first_press_code = 2 * codes_per_kind

fn Stroke.place(self) -> Int { 3 * Int(@frame) + @code / codes_per_kind }

fn Stroke.action(self) -> Action {
  which = Int(@code % codes_per_kind)
  if @code < first_pedal_code { return :release(which) }
  if @code < first_press_code { :pedal(Pedal.all[which]) } else { :press(which) }
}

pub type Timeline { settings: List<Event> = [], strokes: List<Stroke> = [] }

// Takes events in any order, and only gives them out once they're sorted.
pub type Builder {
  added: Timeline = Timeline {},
  are_settings_sorted: Bool = true,
  are_strokes_sorted: Bool = true,
}

// Makes room for two strokes each, though a pedal move needs only one. A list that grows leaves its
// smaller selves in memory, while room that's never used takes none.
pub fn Builder.new(likely_notes_and_pedal_moves: Size) -> Builder {
  var builder = Builder {}
  builder.added.strokes.reserve(2 * likely_notes_and_pedal_moves)
  builder
}

pub fn Builder.add_setting(edit self, frame: FrameCount, action: Action) {
  @added.settings.push(Event { frame, action })
  @are_settings_sorted = false
}

pub fn Builder.add_note(edit self, key: Key, down: FrameCount, up: FrameCount) {
  @add_stroke(Stroke { frame: u32(down), code: u8(first_press_code + key) })
  @add_stroke(Stroke { frame: u32(up), code: u8(key) })
}

pub fn Builder.add_pedal_move(edit self, frame: FrameCount, pedal: Pedal) {
  @add_stroke(Stroke { frame: u32(frame), code: u8(first_pedal_code + Int(pedal)) })
}

// Music is mostly written in order, so a stroke usually belongs within a few places of the end.
// Once one doesn't, they're all left for `sort`.
const max_places_back = 128

inline fn Builder.add_stroke(edit self, stroke: Stroke) {
  edit strokes = @added.strokes
  var at = strokes.size
  strokes.push(stroke)
  while @are_strokes_sorted and at > 0 and strokes[at - 1].place() > stroke.place() {
    strokes[at] = strokes[at - 1]
    at -= 1
    if strokes.size - at > max_places_back { @are_strokes_sorted = false }
  }

  strokes[at] = stroke
}

fn Builder.sort(edit self) {
  if not @are_strokes_sorted { @added.strokes.sort_with((a, b) => a.place() < b.place()) }
  if not @are_settings_sorted { @added.settings.sort_with((a, b) => a.frame < b.frame) }
  @are_strokes_sorted = true
  @are_settings_sorted = true
}

// The events so far. More can be added afterward.
pub fn Builder.so_far(edit self) -> edit Timeline {
  @sort()
  @added
}

pub fn Builder.finish(take self) -> Timeline {
  @sort()
  take @added
}

pub fn Timeline.leaves_pedal_down(self) -> Bool {
  @strokes.last_where(stroke => stroke.action() is :pedal(_))?.action() == :pedal(:down)
}

pub fn Timeline.last_frame(self) -> Int {
  max(Int(@strokes.last()?.frame else 0), @settings.last()?.frame else 0)
}

// How far a reader has got through a timeline.
pub type Cursor { settings: Size = 0, strokes: Size = 0 }

pub fn Cursor.new() -> Cursor { Cursor {} }

// Passes on each event from the cursor up to the frame `end`, and moves the cursor past them.
pub inline fn Timeline.read_until(self, end: Size, edit cursor: Cursor, on_event: fn(Event)) {
  loop {
    pause = min(end, @settings.get(cursor.settings)?.frame else end)
    while @strokes.get(cursor.strokes) is some(stroke) and stroke.frame < pause {
      on_event(Event { frame: stroke.frame, action: stroke.action() })
      cursor.strokes += 1
    }

    if pause == end { return }
    on_event(@settings[cursor.settings])
    cursor.settings += 1
  }
}
