import file_details
import sim
import system { FakeDisk }
import ./fixtures { parlor_tuning, wav_of }
import ./notation

with Fs, Disk, FileInfo, FileControl = FakeDisk.new()

fn in_five_parts() -> Recording {
  Recording(parlor_tuning, notation.parse("0 play 0.1 C4 E4").finish(), 4)
}

// With no tail and a block to a part, a run is quick enough for every fault to be tried.
const tiny: Recording =
  Recording(parlor_tuning, notation.parse("0 play 0.08 C4 E4").finish(tail_frames: 0), 1)

const tiny_file: List<u8> = wav_of(tiny)

test "the cores' parts make up the whole file, which survives a power cut" {
  expect tiny_file.size.ceil_div(4096) == 5
  power_cut = each(0..9)
  simulate(() => {
    save("a.wav", tiny) catch _ {
      Disk.restart(power_cut)
      if Fs.files.get("a.wav") is some(file) { expect file == tiny_file }
      return
    }

    Disk.restart(power_cut)
    expect Fs.files.get("a.wav") == tiny_file
  })
}

test "a link stays a link" {
  file_details.make_symlink("real.wav", "a.wav")
  save("a.wav", in_five_parts())
  expect io.read("real.wav") == wav_of(in_five_parts())
}

test "a full disk leaves the old file, and no draft" {
  io.save("a.wav", "old")
  Fs.free_bytes = 40_000
  expect save("a.wav", in_five_parts()) fails io.Error { reason: :full, .. }
  expect io.read_text("a.wav") == "old" and io.list_names(".") == ["a.wav"]
}

test "an early sync's failure isn't lost" {
  draft = start_draft("a.wav") else panic("it's an ordinary path")
  Disk.sync_yielding.answer_next(:failed(:other))
  expect keep_syncing(draft.file) == :other
}
