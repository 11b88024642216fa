// Follows the recorded references, to find why each library piece was included. A chain of them
// starts outside the libraries: in the application, or at the link command.
import ./map { Reference }
import ./pieces { is_library }

// The reference that pulls a library piece in, and how many references come before it in its
// chain.
pub data Pull { reference: Reference, distance: Int }

// Whether `path` leads through library pieces to `piece`, by recorded references alone.
pub spec fn is_path_to(piece: Str, path: [Reference], references: [Reference]) -> Bool {
  path.size > 0
    and path[path.size - 1].to == piece
    and (every link in path { references.has(link) and is_library(link.to) })
    and every i in 1..path.size { path[i - 1].to == path[i].from }
}

pub spec fn is_chain_to(piece: Str, chain: [Reference], references: [Reference]) -> Bool {
  is_path_to(piece, chain, references) and not is_library(chain[0].from)
}

// Each pull starts a chain, or comes from a piece that's nearer to the start.
spec fn leads_back(pull: Pull, pulls: Map<Text, Pull>, references: [Reference]) -> Bool {
  from = pull.reference.from
  references.has(pull.reference)
    and pull.distance >= 0
    and (not is_library(from)
      or (pulls.get(from) is some(earlier) and earlier.distance < pull.distance))
}

// `pulls` has every library piece that a chain leads to.
pub type Trace { pub readonly references: List<Reference>, pub readonly pulls: Map<Text, Pull> }
  claim every piece, pull in @pulls {
    is_library(piece) and pull.reference.to == piece and leads_back(pull, @pulls, @references)
  }
  claim every link in @references {
    if is_library(link.to) and (not is_library(link.from) or @pulls.has(link.from)) {
      @pulls.has(link.to)
    }
  }

// The search is breadth first, so each piece gets one of its shortest chains. Requests go first,
// so that the link command wins a tie.
pub fn Trace.new(take references: List<Reference>) -> Trace {
  claim result.references == references

  outgoing = group_by_source(references)
  var queue = references
    .filter(link => not is_library(link.from))
    .sorted_by(link => not link.is_request())
    .map(link => Pull { reference: link, distance: 0 })
  var pulls = Map<Text, Pull>(), next = 0
  while next < queue.size {
    invariant every pull in queue { leads_back(pull, pulls, references) }

    // Each reference that can be followed is in the queue, so none is left when that runs out.
    invariant every i in 0..next {
      if is_library(queue[i].reference.to) { pulls.has(queue[i].reference.to) }
    }

    invariant every link in references {
      if not is_library(link.from) or pulls.has(link.from) {
        any pull in queue { pull.reference == link }
      }
    }

    pull = copy queue[next]
    piece = pull.reference.to
    next += 1
    if not is_library(piece) or pulls.has(piece) { continue }
    pulls[piece] = pull
    if outgoing.get(piece) is some(links) {
      queue += links.map(link => Pull { reference: link, distance: pull.distance + 1 })
    }
  }

  Trace { references, pulls }
}

fn group_by_source(references: [Reference]) -> Map<Text, List<Reference>> {
  claim every link in references { result.get(link.from) is some(links) and links.has(link) }
  claim every from, links in result {
    every link in links { link.from == from and references.has(link) }
  }

  var groups = Map<Text, List<Reference>>()
  for link in references { groups.get_or_insert(link.from, []).push(link) }
  groups
}

// The references that lead from the application to `piece`, or none if no such chain exists.
pub fn Trace.chain_to(self, piece: Str) -> List<Reference>? {
  claim if result is some(chain) { is_chain_to(piece, chain, @references) }
  claim (result is none) == not @pulls.has(piece)
  claim terminates

  var pull = copy (try @pulls.get(piece))
  var chain: List<Reference> = [pull.reference]
  while is_library(pull.reference.from) {
    decreases pull.distance
    invariant leads_back(pull, @pulls, @references)
    invariant chain.size > 0 and chain[0] == pull.reference and chain[chain.size - 1].to == piece

    pull = @pulls.get(pull.reference.from) else panic("every pull leads back")
    chain.insert(0, pull.reference)
  }

  chain
}

// If the references hold any chain to a piece, or a path from a piece that has one, then `chain_to`
// finds one.
pub proof fn no_chain_is_missed(trace: Trace, piece: Str, path: [Reference]) {
  require is_path_to(piece, path, trace.references)
  require not is_library(path[0].from) or trace.pulls.has(path[0].from)
  claim trace.pulls.has(piece)

  last = path.size - 1
  if last > 0 { no_chain_is_missed(trace, path[last].from, path[..last]) }
}
