import ./map { link_command }

type Node = Int where 0 <= it <= 6

fn link(from: Str, to: Str) -> Reference { Reference { from, to, symbol: "f" } }

fn route(references: List<Reference>, piece: Str) -> List<Text>? {
  Trace(references, Set()).chain_to(piece).map(chain => chain.map(it => it.from))
}

test "the shortest chain is chosen, wherever it is in the file" {
  references: List<Reference> = [
    link("main.o", "l(a)"), link("l(a)", "l(b)"), link("l(b)", "l(c)"), link("log.o", "l(b)"),
  ]
  expect route(references, "l(c)") == ["log.o", "l(b)"]
}

test "pieces that only need each other have no chain" {
  expect route([link("l(a)", "l(b)"), link("l(b)", "l(a)"), link("l(a)", "main.o")], "l(a)") is none
}

// Nodes 0 and 1 are the application.
fn name_of(node: Int) -> Text {
  if node < 2 { "{node}.o" } else { "l({node})" }
}

test "chains are as short as trying every reference over and over makes them" (
  edges: List<(Node, Node)>,
) {
  var lengths: List<Int?> = [0, 0, none, none, none, none, none]
  for _ in 0..7 {
    for (from, to) in edges {
      length = lengths[from] else continue
      lengths[to] = min(length + 1, lengths[to] else 99)
    }
  }

  references = edges.map(((from, to)) => link(name_of(from), name_of(to)))
  for node in 2..7 {
    expect route(references, name_of(node)).map(it => Int(it.size)) == lengths[node]
  }
}

test "a chain begins at the link command unless the application has a shorter one" (
  edges: List<(Node, Node)>,
  requested: List<Node>,
) {
  others = edges.map(((from, to)) => link(name_of(from), name_of(to)))
  requests = requested.map(node => link(link_command, name_of(node)))
  for node in 2..7 {
    piece = name_of(node)
    by_request =
      route(others.filter(it => is_library(it.from, Set())) + requests, piece) else continue
    by_call = Int(route(others, piece)?.size else 99)
    shown = route(others + requests, piece) else panic("there's a chain")
    expect shown.size == min(Int(by_request.size), by_call)
    expect (shown[0] == link_command) == (by_request.size <= by_call)
  }
}
