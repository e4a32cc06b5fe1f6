// These tests run the real main on a simulated machine.
import server/scenarios {
  CommandResult, check_all_or_nothing, check_concurrent, read_file, read_file_bytes, run_command,
  write_file,
}
import ./fixtures { parlor }
import ./midi_files { chunk, file_of, hex, patched, triplets }

const six = "gears 46 64 71 85 88 104\nwheels 2 4 8 16 32 64 128 256\n"
const too_long = "the sound would be too long for a WAV file, which holds about 6 hours 12 minutes"

fn with_tool(scene: fn()) {
  scenarios.run(
    main,
    autostart: false,
    files: [("parlor", parlor), ("six", six), ("note", "0 play 0.1 A4"), ("rest", "")],
    scene,
  )
}

fn refusal(exit_code: u8, message: Str) -> CommandResult {
  CommandResult { exit_code, stderr: "organ: {message}\n" }
}

// Plays the inputs, and expects the very file that the text gives.
fn expect_like_text(inputs: Str, text: Str, size: Int, tally: Str? = none) {
  tuned = run_command("tune six").stdout
  report = if tally is some(counts) { "{tuned}notes: {counts}\n" } else { tuned }
  expect run_command("play six {inputs} -o a.wav") == CommandResult { stdout: report }
  write_file("text", text)
  expect run_command("play six text -o b.wav") == CommandResult { stdout: tuned }
  expect read_file_bytes("a.wav")?.size == size
  expect read_file_bytes("a.wav") == read_file_bytes("b.wav")
}

// ---- Tuning ----

test "tune prints a row for each pitch" with scenarios {
  with_tool(() => {
    ran = run_command("tune parlor")
    rows = ran.stdout.lines()
    expect ran.exit_code == 0 and rows.size == 98
    expect rows[0] == "note  driver  driven  wheel  target Hz  actual Hz   cents"
    expect rows[1] == "C1        85     104      2     32.703     32.692  -0.576"
    expect rows[46] == "A4        88      64     16    440.000    440.000   0.000"
    expect rows[97] == "worst error -0.707 cents at G#1, mean 0.293"
    expect run_command("tune six").stdout.lines().last()
      == "worst error -40.528 cents at C#8, mean 11.560"
  })
}

test "a design with a byte order mark and a range, in which gearings tie" with scenarios {
  with_tool(() => {
    write_file("tied", "\u{feff}shaft 1650\ngears 1-2\nwheels 2 4 8 16 32 64 128 256\n")
    ran = run_command("tune tied")
    rows = ran.stdout.lines()
    expect ran.exit_code == 0 and rows.size == 98
    expect rows[4] == "D#1        1       1      2     38.891     55.000  +600.000"
    expect rows[16] == "D#2        1       1      2     77.782     55.000  -600.000"
    expect rows[96] == "B8         2       1    128   7902.133   7040.000  -200.000"
    expect rows[97] == "worst error +600.000 cents at D#1, mean 300.000"
  })
}

test "tune reports a wheel that's too high to record" with scenarios {
  with_tool(() => {
    write_file("siren", "gears 1\nwheels 1200\n")
    ran = run_command("tune siren")
    rows = ran.stdout.lines()
    expect ran.exit_code == 0 and rows.size == 98
    expect rows[1] == "C1         1       1   1200     32.703  24000.000  +11423.264"
    expect rows[97] == "worst error +11423.264 cents at C1, mean 6673.264"
  })
}

test "a design that can't be used" with scenarios {
  with_tool(() => {
    write_file("bad", "gears 3\nshaft fast\n")
    expect run_command("tune bad")
      == refusal(1, "bad:2: expected 1 to 60000 whole turns a minute, but found \"fast\"")
    write_file("bad", "gears 3\n")
    expect run_command("tune bad") == refusal(1, "bad: no wheels are listed")
    expect run_command("tune x") == refusal(2, "\"x\": no such file or folder")
  })
}

// ---- Playing and saving ----

test "play writes the sound, and prints the tuning errors" with scenarios {
  with_tool(() => {
    expect run_command("play parlor note -o a.wav") == run_command("tune parlor")
    sound = read_file_bytes("a.wav") else panic("it wasn't written")
    expect sound.size == 44 + 4 * (4800 + 288 + 12_000) and sound.le32(40) == u32(sound.size - 44)
    expect sound[44..].any(byte => byte != 0)
  })
}

test "play refuses before it writes anything" with scenarios {
  with_tool(() => {
    write_file("bad", "0 play 1 H4")
    expect run_command("play parlor bad -o a.wav")
      == refusal(1, "bad:1: expected a note from C2 to C7, such as F#4 or Bb3, but found \"H4\"")
    write_file("siren", "gears 1\nwheels 1200")
    expect run_command("play siren note -o a.wav")
      == refusal(1, "siren: C1 would sound at 24000 Hz, which is too high to record")
    expect run_command("play six x -o a.wav") == refusal(2, "\"x\": no such file or folder")
    expect read_file_bytes("a.wav") is none
    for input in ["parlor", "note"] {
      expect run_command("play parlor note -o {input}")
        == refusal(1, "the output would overwrite an input")
    }

    expect read_file("note") == "0 play 0.1 A4"
    expect run_command("play parlor note -o nowhere/a.wav").exit_code == 3
  })
}

test "whatever fails, the file is the old one or the whole new one" with scenarios {
  with_tool(() => {
    write_file("a.wav", "old")
    check_all_or_nothing("play parlor note -o a.wav")
  })
}

test "a file of several parts is the old one or the whole new one too" with scenarios {
  // The sound is 13 blocks, in two parts. That's quick enough for every fault to be tried.
  scenarios.run(
    () => main_with(7),
    autostart: false,
    files: [("parlor", parlor), ("blip", "0 play 0.01 A4")],
    () => {
      write_file("a.wav", "old")
      check_all_or_nothing("play parlor blip -o a.wav")
    },
  )
}

test "two runs that write one file act as if one came after the other" with scenarios {
  with_tool(() => check_concurrent("play parlor note -o a.wav", "play parlor rest -o a.wav"))
}

// ---- Reading text ----

test "a performance that's read in pieces is the same as one that's read whole" with scenarios {
  with_tool(() => {
    notes = List.filled_by(2000, i => "{i} play 300 {scale.name(12 + i % 61)}  # é\r\n").join("")
    write_file("many", "tempo 600000\n{notes}")
    write_file("marked", "\u{feff}tempo 600000\n{notes}")
    expect run_command("play parlor many -o a.wav").exit_code == 0
    expect run_command("play parlor marked -o b.wav").exit_code == 0
    expect read_file_bytes("a.wav") == read_file_bytes("b.wav")

    // A --with file is always read whole.
    write_file("fast", "tempo 600000")
    write_file("notes", notes)
    expect run_command("play parlor fast --with notes -o c.wav").exit_code == 0
    expect read_file_bytes("a.wav") == read_file_bytes("c.wav")

    write_file("bad", "{notes}tempo 5")
    expect run_command("play parlor bad -o a.wav")
      == refusal(1, "bad:2001: the tempo can only be given once, before anything else")
    write_file("bad", concat(["wobble\n", notes, [0xff]]))
    expect run_command("play parlor bad -o a.wav").exit_code == 2
  })
}

test "the performance and the --with file may each begin with a byte order mark" with scenarios {
  with_tool(() => {
    write_file("piece", "\u{feff}tempo 120\n0 play 2 C4\n")
    write_file("settings", "\u{feff}2 play 1 E4\n")
    expect_like_text("piece --with settings", "tempo 120\n0 play 2 C4\n2 play 1 E4", 337_196)
  })
}

test "a design's comment ends at a lone CR" with scenarios {
  with_tool(() => {
    (gears, wheels) = ("gears 46 64 71 85 88 104", "wheels 2 4 8 16 32 64 128 256")
    write_file("mixed", "{gears}\n{wheels}\r\n# baroque\rpitch 415")
    write_file("lf", "{gears}\n{wheels}\npitch 415\n")
    baroque = run_command("tune mixed")
    expect baroque.stdout.lines().last() == "worst error -41.316 cents at C1, mean 12.019"
    expect baroque.exit_code == 0 and baroque == run_command("tune lf")

    write_file("cr", "# my drawer\r{gears} # brass\r{wheels}\rshaft 1500\r")
    write_file("lf", "{gears}\n{wheels}\nshaft 1500\n")
    faster = run_command("tune cr")
    expect faster.stdout.lines().last() == "worst error -56.273 cents at D#1, mean 14.417"
    expect faster.exit_code == 0 and faster == run_command("tune lf")
  })
}

test "a performance with CR endings is played in full" with scenarios {
  with_tool(() => {
    write_file("cr", "0 play 1 C4 # first\r1 play 1 D4\r2 play 1 E4\r")
    expect_like_text("cr", "0 play 1 C4 # first\n1 play 1 D4\n2 play 1 E4\n", 625_196)
  })
}

test "a mistake's line number counts LF, CR LF and CR" with scenarios {
  with_tool(() => {
    write_file("bad", "# tune\r0 play 1 C4\r\n\r1 play 1 H4\n")
    expect run_command("play parlor bad -o a.wav")
      == refusal(1, "bad:4: expected a note from C2 to C7, such as F#4 or Bb3, but found \"H4\"")
    write_file("bad", "gears 64 88\n\rwheels 16\r\r\nshaft 0\r")
    expect run_command("tune bad")
      == refusal(1, "bad:5: expected 1 to 60000 whole turns a minute, but found \"0\"")
  })
}

test "a CR isn't a space" with scenarios {
  with_tool(() => {
    write_file("bad", "0 play 1 C4\rE4\n")
    forms = "tempo BPM, BEAT play LENGTH NOTE... or BEAT SETTING VALUE"
    expect run_command("play parlor bad -o a.wav")
      == refusal(1, "bad:2: expected {forms}, but found \"E4\"")
  })
}

test "a refusal quotes only the first 80 characters of what it found" with scenarios {
  with_tool(() => {
    start = "Ré".repeat(40)
    write_file("bad", "0 play 1 C4\n1 play 1 {start}4\n")
    note = "a note from C2 to C7, such as F#4 or Bb3"
    expect run_command("play six bad -o a.wav")
      == refusal(1, "bad:2: expected {note}, but found \"{start}...\"")
    expect read_file_bytes("a.wav") is none
  })
}

// ---- Adding lines by --with ----

test "--with is used when it's given once" with scenarios {
  with_tool(() => {
    write_file("piece", "0 play 1 C4\n")
    write_file("a", "0 sliders 008000000\n")
    expect_like_text("piece --with a", "0 play 1 C4\n0 sliders 008000000", 241_196)
  })
}

test "--with gives the sound of the two texts joined" with scenarios {
  with_tool(() => {
    piece = "tempo 90\n0 sliders 800000000\n0 play 3 C4\n"
    settings = "0 sliders 008800000\n3 play 1.5 E4\n"
    write_file("piece", piece)
    write_file("settings", settings)
    expect_like_text("piece --with settings", piece + settings, 625_196)
  })
}

test "an option that's given twice is refused, and no file is written" with scenarios {
  (options, name) = each(
    ("--with a --with b -o a", "--with"),
    ("--with a --with b -o new", "--with"),
    ("--with=a -o - --with a", "--with"),
    ("-o a -o new", "--out"),
    ("-o new -onew", "--out"),
    ("--out new -o -", "--out"),
    ("-o new --out new", "--out"),
    ("--out=a --out=new", "--out"),
  )
  with_tool(() => {
    write_file("piece", "0 play 1 C4\n")
    write_file("a", "0 sliders 008000000\n")
    write_file("b", "1 play 1 E4\n")
    ran = run_command("play six piece {options}")
    expect ran.exit_code == 2 and ran.stdout == ""
    expect ran.stderr.contains("{name} was given twice")
    expect read_file("a") == "0 sliders 008000000\n" and read_file_bytes("new") is none
  })
}

test "a --with file is refused by its own name, if the other two have no fault" with scenarios {
  with_tool(() => {
    write_file("settings", "# slower\ntempo 60\n")
    expect run_command("play parlor note --with settings -o a.wav")
      == refusal(1, "settings:2: only the performance can give the tempo")
    expect run_command("play parlor note --with x -o a.wav")
      == refusal(2, "\"x\": no such file or folder")
    expect run_command("play rest note --with settings -o a.wav")
      == refusal(1, "rest: no gears are listed")

    write_file("long", "22369 play 0.5 C4")
    for inputs in [
      "long --with settings",
      "long --with x",
      "long --with note",
      "note --with long",
    ] {
      expect run_command("play parlor {inputs} -o a.wav") == refusal(1, "long: {too_long}")
    }

    expect read_file_bytes("a.wav") is none
    expect run_command("play parlor rest --with note -o note")
      == refusal(1, "the output would overwrite an input")
  })
}

test "a performance that's too long gets the blame, unless --with makes it fit" with scenarios {
  with_tool(() => {
    write_file("slow", "0 touch 30000000\n0 play 1 C4\n")
    write_file("bad", "0 touch quick\n")
    expect run_command("play six slow --with bad -o a.wav") == refusal(1, "slow: {too_long}")
    expect read_file_bytes("a.wav") is none

    write_file("quick", "0 touch 6\n")
    expect_like_text("slow --with quick", "0 play 1 C4", 241_196)
  })
}

// ---- MIDI files ----

// A beat is a sample here.
const triplets_text = """
  tempo 2880000
  0 play 8000 C4
  8000 play 8000 E4
  16000 play 10666 G4
  26666 play 64000 C5
  """

test "a MIDI file of triplets, with a tempo change in another track" with scenarios {
  with_tool(() => {
    write_file("song", triplets())
    expect_like_text("song", triplets_text, 411_860, "4 played, 0 moved, 0 unended, 0 left out")
  })
}

test "the beats of --with follow a MIDI file's tempo, past its end too" with scenarios {
  with_tool(() => {
    write_file("song", triplets())
    write_file("settings", "0 percussion third\n1.5 speaker fast\n4 play 1 C3")
    text = "{triplets_text}\n0 percussion third\n42666 speaker fast\n122666 play 32000 C3"
    expect_like_text(
      "song --with settings",
      text,
      667_860,
      "4 played, 0 moved, 0 unended, 0 left out",
    )
  })
}

test "an empty MIDI file gives --with its tempo of 120" with scenarios {
  with_tool(() => {
    write_file("song", hex("4d546864 00000006 0000 0001 0060 4d54726b 00000000"))
    write_file("settings", "1 play 2 C4\n")
    tally = "0 played, 0 moved, 0 unended, 0 left out"
    expect_like_text("song --with settings", "tempo 120\n1 play 2 C4", 337_196, tally)

    write_file("settings", "# slower\ntempo 60\n")
    expect run_command("play six song --with settings -o a.wav")
      == refusal(1, "settings:2: only the performance can give the tempo")
  })
}

test "an untidy MIDI file" with scenarios {
  with_tool(() => {
    track =
      "00901840 002440 00992440 30901800 003e00 004040 004000 302440 002400 606440 002400 60ff2f00"
    write_file("song", hex("4d546864 00000006 0000 0001 0060 4d54726b 00000028 {track}"))
    write_file("settings", "0 percussion second")
    text = "0 percussion second\n0 play 0.25 C2\n0 play 0.5 C2\n0.5 play 0.5 C2\n1 play 0.5 E6"
    expect_like_text(
      "song --with settings",
      text,
      337_196,
      "4 played, 2 moved, 1 unended, 2 left out",
    )
  })
}

// ---- MIDI files that are refused ----

test "a MIDI file that's refused leaves the output as it was" with scenarios {
  (song, message) = each(
    (
      chunk("MThd", hex("0002 0001 0060")) + chunk("MTrk", []),
      "unsupported MIDI file: its format is 2, and not 0 or 1",
    ),
    (
      chunk("MThd", hex("0001 0002 0060")) + chunk("MTrk", []),
      "damaged MIDI file: track 2 of 2 is missing",
    ),
    (hex("4d546864"), "damaged MIDI file: it's cut short"),
    (file_of(["00903c40 603c00", "00903c"]), "damaged MIDI file: track 2 ends inside an event"),
    (file_of(["00903c40 ffffff7f3c00"]), too_long),
    (file_of(["00b0407f ffffff7fb04000"]), too_long),
  )
  with_tool(() => {
    write_file("song", song)
    write_file("a.wav", "old")
    expect run_command("play six song -o a.wav") == refusal(1, "song: {message}")
    expect run_command("play six song --with six -o -") == refusal(1, "song: {message}")
    expect read_file("a.wav") == "old"
  })
}

const joy: [u8] = embed "../examples/joy.mid"

test "a MIDI file that understates its tracks, or the last one's length, is damaged"
    with scenarios {
  song = each(
    patched(joy, 10, hex("0002")),       // the number of tracks
    patched(joy, 652, hex("00000000")),  // the last track's length
    hex("4d546864 00000006 0001 0000 0060 00 4d54726b 00000000"),
    hex("4d546864 00000006 0000 0001 0060 4d54726b 00000000 00"),
  )
  with_tool(() => {
    write_file("song", song)
    ran = run_command("play six song -o a.wav")
    expect ran.exit_code == 1 and ran.stdout == "" and read_file_bytes("a.wav") is none
    expect ran.stderr.starts_with("organ: song: damaged MIDI file: ")
  })
}

// ---- The pedal ----

test "pedaled notes sound like longer ones" with scenarios {
  (piece, text, size) = each(
    (
      "0 pedal down\n0 play 0.25 C3\n0.5 play 0.25 G3\n1 play 2 E4\n2 pedal up\n",
      "0 play 2 C3\n0.5 play 1.5 G3\n1 play 2 E4",
      625_196,
    ),
    (
      """
        tempo 120
        0 pedal down
        0 play 1 C3
        1 play 1 E4
        2 pedal up
        2 pedal down
        2 play 1 F3
        3.5 pedal down
        4 pedal up
        """,
      "tempo 120\n0 play 2 C3\n1 play 1 E4\n2 play 2 F3",
      433_196,
    ),
    (
      "0 touch 200\n0 pedal down\n0 play 0.01 C4\n1 pedal up\n1 touch 40\n",
      "0 touch 200\n0 play 1 C4\n1 touch 40",
      247_724,
    ),
  )
  with_tool(() => {
    write_file("piece", piece)
    expect_like_text("piece", text, size)
  })
}

test "a pedal that --with leaves down comes up at the last event" with scenarios {
  with_tool(() => {
    write_file("piece", "0 play 0.5 C4\n1 play 0.5 C4 G4\n")
    write_file("settings", "0 pedal down\n2.5 speaker fast\n")
    text = "0 play 2.5 C4\n1 play 1.5 G4\n2.5 speaker fast"
    expect_like_text("piece --with settings", text, 529_196)
  })
}

test "the pedal is only down or up" with scenarios {
  with_tool(() => {
    write_file("bad", "0 pedal down\n0 play 1 C4\n2 pedal half\n")
    for inputs in ["bad", "note --with bad"] {
      expect run_command("play six {inputs} -o a.wav")
        == refusal(1, "bad:3: expected down or up, but found \"half\"")
    }
  })
}

// Channel 2 holds the pedal for two beats, and channel 10 tries to lift it after one.
const pedaled = ["00903040 183000 484040 184000 00ff2f00", "00b14040 60b94000 60b1403f 00ff2f00"]

test "one channel's pedal sustains another's notes" with scenarios {
  with_tool(() => {
    write_file("song", file_of(pedaled))
    tally = "2 played, 0 moved, 0 unended, 0 left out"
    expect_like_text("song", "0 play 1 C3\n0.5 play 0.5 E4", 241_196, tally)
  })
}

test "the pedal moves of --with come after a MIDI file's" with scenarios {
  with_tool(() => {
    write_file("song", file_of(pedaled))
    write_file("settings", "0 pedal up")
    tally = "2 played, 0 moved, 0 unended, 0 left out"
    text = "0 play 0.125 C3\n0.5 play 0.125 E4\n1 pedal up"
    expect_like_text("song --with settings", text, 241_196, tally)
  })
}

const one_played = "1 played, 0 moved, 0 unended, 0 left out"

test "a pedal that's left down holds to a MIDI file's end, unless --with lifts it" with scenarios {
  with_tool(() => {
    write_file("song", file_of(["00b0407f 00903c40 183c00 8568ff2f00"]) + hex("1a1a1a"))
    expect_like_text("song", "0 play 4 C4", 817_196, one_played)
    write_file("settings", "2 pedal up")
    expect_like_text("song --with settings", "0 play 1 C4", 241_196, one_played)
  })
}

test "a MIDI file's end is only too late if the pedal is left down" with scenarios {
  with_tool(() => {
    track = "00903c40 183c00 ffffff7fff2f00"
    write_file("dry", file_of([track]))
    write_file("held", file_of(["00b0407f {track}"]))
    write_file("down", "0 pedal down")
    write_file("up", "2 pedal up")
    expect run_command("play six held -o a.wav") == refusal(1, "held: {too_long}")
    expect run_command("play six held --with note -o a.wav") == refusal(1, "held: {too_long}")
    expect run_command("play six dry --with down -o a.wav") == refusal(1, "down: {too_long}")
    expect_like_text("dry", "0 play 0.125 C4", 73_196, one_played)
    expect_like_text("held --with up", "0 play 1 C4", 241_196, one_played)
  })
}

test "an idle track doesn't cancel the pedal, whichever comes first" with scenarios {
  tap = "00903c40 183c00 00ff2f00"
  (pedal, idle) = ("00b1407f 8600b14000 00ff2f00", "00b24000 8740b24000 00ff2f00")
  tracks = each([tap, pedal, idle], [tap, idle, pedal])
  with_tool(() => {
    write_file("song", file_of(tracks))
    expect_like_text("song", "0 play 4 C4", 817_196, one_played)
  })
}
