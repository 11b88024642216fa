// What in a build deserves a look, with the most serious first.
import ./rules/firmware { Firmware }
import ./rules/fit { Doubt, doubts_of }
import ./rules/map { Guess, Region, Section }
import ./rules/pieces { is_library, names_for, short_name }
import ./rules/runs { Fill, Run }
import ./rules/usage { Usage }
import ./wording { address_range, bytes, listed_briefly }

// Something that can be explained. `bytes` is a run that isn't simply one piece's, such as a gap.
pub type Subject = piece(Text) | bytes(region: Text, run: Run)

pub table Severity | label: Str | tone: Literal {
  error            | "Error"    | "danger"
  warning          | "Warning"  | "warning"
  note             | "Note"     | "muted"
}

pub data Finding { severity: Severity, text: Text, line: Int? = none, subject: Subject? = none }

pub fn findings_of(firmware: Firmware) -> List<Finding> {
  usages = firmware.usages
  doubts = doubts_of(firmware)
  usages.filter_map(overflow)
    + link_failures(firmware)
    + doubts.map(doubt_finding)
    + collisions(usages)
    + usages.flat_map(usage => stretches(usage, :overlap, :warning, "an overlap"))
    + firmware.map.sections.filter_map(section => missing_values(section, firmware.map.regions))
    + optimized_members(firmware)
    + unexplained(firmware)
    + other_guesses(firmware.map.guesses, doubts)
    + usages.flat_map(usage => stretches(usage, :gap, :note, "a gap"))
}

fn overflow(usage: Usage) -> Finding? {
  if usage.overflow == 0 { return none }
  region = usage.region
  Finding {
    severity: :error,
    text: "{region.name} has {bytes(region.size)}, and needs {usage.overflow.with_commas()} more.",
    line: region.line,
  }
}

pub fn link_failures(firmware: Firmware) -> List<Finding> {
  firmware.map.failed_assertions.map(assertion => Finding {
    severity: :error,
    text: "The link failed an assertion: “{assertion.message}”",
    line: assertion.line,
  })
}

pub fn doubt_finding(doubt: Doubt) -> Finding {
  Finding {
    severity: :warning,
    text: "{question(doubt.guess)} {other_reading(doubt.guess, doubt.region)}",
    line: doubt.guess.line,
  }
}

fn question(guess: Guess) -> Text {
  "The map doesn't show whether {guess.section} takes room in {guess.region}."
}

fn other_reading(guess: Guess, region: Region) -> Text {
  if guess.is_counted {
    return "If it doesn't, {region.name} fits, or overflows by less."
  }

  "If it does, {region.name} overflows by {bytes(guess.end - region.end())}."
}

fn other_guesses(guesses: [Guess], doubts: [Doubt]) -> List<Finding> {
  doubted = doubts.map(it => it.guess)
  guesses.filter(guess => not doubted.has(guess)).map(guess => Finding {
    severity: :note,
    text: "{question(guess)} It {if guess.is_counted { "is" } else { "isn't" }} counted there.",
    line: guess.line,
  })
}

// Regions share addresses if they're declared that way, or if one overflows into the next.
fn collisions(usages: [Usage]) -> List<Finding> {
  var found = List<Finding>()
  for i, first in usages {
    for second in usages[i + 1..] {
      shared = min(first.top(), second.top()) - max(first.region.origin, second.region.origin)
      if shared <= 0 { continue }
      text = "{first.region.name} and {second.region.name} run into each other for {bytes(shared)}."
      found.push(Finding { severity: :warning, text, line: second.region.line })
    }
  }

  found
}

fn stretches(usage: Usage, fill: Fill, severity: Severity, noun: Str) -> List<Finding> {
  usage.runs.filter(run => run.fill == fill).map(run => Finding {
    severity,
    text: "{usage.region.name} has {noun} of {bytes(run.size())}, at {address_range(run.start, run.end)}.",
    line: run.owner?.line,
    subject: :bytes(usage.region.name, run),
  })
}

// A map that leaves out where .data is loaded from makes the flash look emptier than it is.
fn missing_values(section: Section, regions: [Region]) -> Finding? {
  if section.load is not none or section.parts.is_empty() { return none }
  is_data = section.name.starts_with(".data") or section.name.starts_with(".sdata")
  is_in_ram = regions.any(region => region.name == section.home.region and region.memory is :ram)
  if not is_data or not is_in_ram { return none }
  Finding {
    severity: :warning,
    text: "The map doesn't say where the initial values of {section.name} are stored, so no flash is counted for them.",
    line: section.line,
  }
}

fn optimized_members(firmware: Firmware) -> List<Finding> {
  members = firmware.map.optimized_members.keys().filter(it => is_library(it, firmware.own))
  if members.is_empty() { return [] }
  text = "The bytes of library members that were built for link-time optimization are shown under the optimizer's files. "
    + "This map has {members.size.with_commas()} of them: {listed_briefly(names_for(members))}. "
    + "Link without -flto to see what each takes."
  [Finding { severity: :warning, text }]
}

fn unexplained(firmware: Firmware) -> List<Finding> {
  firmware.pieces.keys()
    .filter(piece => firmware.is_unexplained(piece))
    .filter(piece => not firmware.map.discarded.has(piece))
    .map(piece => Finding {
      severity: :note,
      text: if firmware.pulling.pulls.has(piece) {
        "The map doesn't record what keeps {short_name(piece)}."
      } else {
        "No recorded reference leads from the application to {short_name(piece)}."
      },
      subject: :piece(piece),
    })
}
