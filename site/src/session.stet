// Which map file is open, which earlier one it's compared with, and which archives are marked.
import json { Json }
import storage
import ./findings { findings_of }
import ./navigation
import ./reading/gnu/reader { is_gnu_map, read_gnu_map }
import ./reading/problem { Problem }
import ./reading/simple { read_map }
import ./rules/archives { archive_totals }
import ./rules/changes { changes_between }
import ./rules/firmware { Firmware }
import ./rules/savings { savings_of }
import ./samples
import ./selection
import ./ticks
import ./zoom

pub data Build { name: Text, text: Text, firmware: Firmware, is_sample: Bool }

pub table Sample | file_name: Str | label: Str  | text: Str {
  too_large      | "door-418.map" | "Too large" | samples.too_large
  fitting        | "door-417.map" | "Fitting"   | samples.fitting
}

// The paths of the archives that are marked as the person's own code, in any map.
data OwnArchives { paths: Set<Text> = Set() }
OwnArchives is Json

live own_archives = storage.slot(
  "own-archives",
  OwnArchives {},
  shows_notice: false,
  on.outside_change: apply_marks(),
)

pub live are_marks_unsaved = @own_archives.has_failed

pub var build = sample_build(:too_large)
pub var earlier: Build? = sample_build(:fitting)
pub var files_opened = 0

pub live archives = archive_totals(@build.firmware)
pub live findings = findings_of(@build.firmware)
pub live savings = savings_of(@build.firmware)
pub live changes = @earlier.map(it => changes_between(it.firmware.pieces, @build.firmware.pieces))

// Why the last file couldn't be opened.
pub var refusal: Text? = none

fn read_build(name: Str, text: Str, is_sample: Bool = false) -> Build {
  map = if is_gnu_map(text) { read_gnu_map(text) } else { read_map(text) }
  Build { name, text, firmware: Firmware(map, own: @own_archives.value.paths), is_sample }
}

fn sample_build(sample: Sample) -> Build {
  read_build(sample.file_name, sample.text, is_sample: true) catch _ {
    panic("a sample is malformed")
  }
}

pub fn open_sample(sample: Sample) {
  open_file.stop()
  stop_comparing()
  show(sample_build(sample))
  if sample is :too_large { @earlier = sample_build(:fitting) }
}

pub action open_file(files: List<File>) {
  restart if running

  show((await read_file(files)) else return)
  if @earlier?.is_sample == true { @earlier = none }
}

pub action open_earlier(files: List<File>) {
  restart if running

  opened = (await read_file(files)) else return
  @earlier = opened
  @files_opened += 1
  @refusal = none
}

pub fn stop_comparing() {
  open_earlier.stop()
  @earlier = none
}

pub fn mark_archives(paths: [Text], is_own: Bool) {
  @own_archives.change(own => {
    for path in paths {
      if is_own { own.paths.add(path) } else { own.paths.swap_remove(path) }
    }
  })

  apply_marks()
}

fn apply_marks() {
  own = copy @own_archives.value.paths
  @build.firmware.set_own(own)
  if edit @earlier is some(earlier) { earlier.firmware.set_own(own) }
  ticks.drop_unranked()
}

fn show(take opened: Build) {
  @build = opened
  @files_opened += 1
  @refusal = none
  navigation.unmark_line()
  selection.clear()
  ticks.clear()
  zoom.reset()
}

// Returns none if the file is refused, and then says why in `refusal`.
fn read_file(files: [File]) -> Build? {
  [file] = files else {
    if files.size > 1 { refuse("Open one map file at a time.") }
    return none
  }

  name = Files.name(file)
  bytes = await Files.read_bytes(file)
  read_build(name, decode(bytes)) catch problem {
    refuse("{name} wasn't opened. {problem.sentence()}")
    return none
  }
}

// A file can be dropped anywhere, so the message may be far above where the person is looking.
fn refuse(message: Str) {
  @refusal = message
  Window.scroll_into_view("refusal")
}

// A path in a map file may be in some old encoding, which is no reason to refuse the file.
fn decode(bytes: List<u8>?) -> Text {
  text = bytes?.utf8_lossy() else fail Problem { line: none, message: "It couldn't be read." }
  text.strip_prefix("\u{feff}") else text
}
