// A piece is known by its name. Linkers write a member of an archive as "libc.a(memcpy.o)". That's
// a library piece, unless the person has marked the archive as their own code. Any other piece is
// taken to be the application's.

pub fn is_member(piece: Str) -> Bool { piece.ends_with(")") and piece.has('(') }

// Here and elsewhere, `own` has the paths of the marked archives.
pub fn is_library(piece: Str, own: Set<Text>) -> Bool {
  archive_of(piece) is some(archive) and not own.has(archive)
}

pub spec fn is_marked(piece: Str, own: Set<Text>) -> Bool {
  archive_of(piece) is some(archive) and own.has(archive)
}

// The archive's whole path, as in "lib/libc.a". A member's name may have pairs of brackets too.
pub fn archive_of(piece: Str) -> Str? {
  if not is_member(piece) { return none }
  if last_brackets(piece) is some(at) { piece[..at] } else { piece.cut_last('(').0 }
}

// Where the brackets that end `text` open. There may be others inside them, in pairs.
pub fn last_brackets(text: Str) -> Int? {
  if not text.ends_with(")") { return none }
  var depth = 0
  for at in reverse 0..text.size {
    if text[at] == ')' { depth += 1 }
    if text[at] == '(' { depth -= 1 }
    if depth == 0 { return at }
  }

  none
}

// The library's file name, as in "libc.a".
pub fn library_of(piece: Str, own: Set<Text>) -> Str? {
  if not is_library(piece, own) { return none }
  without_folders(try archive_of(piece))
}

// The piece's own file name, as in "memcpy.o".
pub fn short_name(piece: Str) -> Str {
  archive = archive_of(piece) else return without_folders(piece)
  piece[archive.size + 1..piece.size - 1]
}

// A name for each piece, to show them side by side. They're short unless two would be alike.
pub fn names_for(pieces: [Text]) -> List<Text> {
  claim result.size == pieces.size
  claim every i in 0..pieces.size {
    every j in 0..pieces.size { (result[i] == result[j]) == (pieces[i] == pieces[j]) }
  }

  names = pieces.map(piece => "{short_name(piece)}")
  var owners = Map<Text, Text>()
  for i, name in names {
    invariant every j in 0..i { owners.get(names[j]) == pieces[j] }

    if owners.get_or_insert(name, pieces[i]) != pieces[i] { return copy pieces }
  }

  names
}

fn without_folders(path: Str) -> Str {
  name = path.cut_last('/').1 else path
  name.cut_last('\\').1 else name
}

expect archive_of("/opt/arm (x86)/lib/libc.a(memcpy.o)") == "/opt/arm (x86)/lib/libc.a"
expect archive_of(each("app.a(log (old).o)", "app.a(log).o)")) == "app.a"
expect archive_of("build (2)/main.o") is none
expect not is_library("app/lib.a(log.o)", Set.of(["app/lib.a"]))
expect is_library("app/lib.a(log.o)", Set.of(["lib.a", "app", "APP/lib.a", "./app/lib.a"]))
expect library_of("/opt/arm (x86)/lib/libc.a(memcpy.o)", Set()) == "libc.a"
expect short_name("/opt/arm (x86)/lib/libc.a(memcpy.o)") == "memcpy.o"
expect short_name("app.a(log).o)") == "log).o"
expect library_of("build (2)/main.o", Set()) is none
expect short_name(`build\app\main.o`) == "main.o"
