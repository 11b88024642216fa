const folders: List<Text> = [
  "lib/",
  "My  Project/",
  "Door (rev B)/",
  `Program Files (x86)\`,
  "lib (2) old/",
  "(old)/",
  "1)/",
]

const symbols: List<Text> = [
  "f",
  "f(int, char)",
  "Motor::operator()(int) const",
  "(anonymous namespace)::run(void (*)(int))",
  "--whole-archive",
]

type Folder = Int where 0 <= it < folders.size
type Name = Int where 0 <= it < symbols.size

// ld writes a thin archive's member as a plain path.
data Piece { folders: List<Folder>, is_plain: Bool }

// The link command asked for a member that no piece did.
data Entry { member: Piece, from: Piece?, symbol: Name }

fn path_of(piece: Piece) -> Text {
  piece.folders.map(it => folders[it]).join("") + if piece.is_plain { "x.o" } else { "l.a(x.o)" }
}

fn written(entry: Entry) -> Text {
  member = path_of(entry.member)
  first_column = if member.size < 29 { member.pad_end(30) } else { "{member}\n{" ".repeat(30)}" }
  from: Text = if entry.from is some(piece) { "{path_of(piece)} " } else { "" }
  "{first_column}{from}({symbols[entry.symbol]})"
}

test "the included members read back as ld wrote them, whatever the names" (entries: List<Entry>) {
  lines = entries.map(written).join("\n").lines().map(it => Line { number: 0, text: it })

  // Every list in the map is read a word at a time, so a run of spaces in a name becomes one.
  expect read_inclusions(lines) == entries.map(entry => Mention {
    from: entry.from.map(it => path_of(it).replace("  ", " ")) else link_command,
    to: path_of(entry.member).replace("  ", " "),
    symbol: symbols[entry.symbol],
  })
}
