// Follows some references, to find why each library piece was included. A chain of them
// starts outside the libraries: in the application, or at the link command.
import ./map { Reference }
import ./pieces { is_library }

// The reference that pulls a library piece in, and how many references come before it in its
// chain. `root` is that chain's first library piece. Only the proofs need to know whether it begins
// with a request.
pub data Pull { reference: Reference, distance: Int, root: Text, begins_with_request: Bool }

// In a `spec data`, a list may be of any length.
pub spec data Route { path: List<Reference> }

// Whether `path` leads through library pieces to `piece`, by `references` alone.
pub spec fn is_path_to(
  piece: Str,
  path: [Reference],
  references: [Reference],
  own: Set<Text>,
) -> Bool {
  path.size > 0
    and path[path.size - 1].to == piece
    and (every link in path { references.has(link) and is_library(link.to, own) })
    and every i in 1..path.size { path[i - 1].to == path[i].from }
}

pub spec fn is_chain_to(
  piece: Str,
  chain: [Reference],
  references: [Reference],
  own: Set<Text>,
) -> Bool {
  is_path_to(piece, chain, references, own) and not is_library(chain[0].from, own)
}

// Whether `chain` is as short as `other`, and doesn't lose a tie to the link command.
pub spec fn is_no_worse(chain: [Reference], other: [Reference]) -> Bool {
  chain.size < other.size
    or (chain.size == other.size
      and if other.size > 0 and other[0].is_request() { chain[0].is_request() })
}

// The same order for pulls, as a number. The lowest is the best.
spec fn Pull.rank(self) -> Int {
  2 * @distance + (if @begins_with_request { 0 } else { 1 })
}

// Each pull starts a chain, or adds one reference to the chain of the piece that it comes from.
spec fn leads_back(
  pull: Pull,
  pulls: Map<Text, Pull>,
  references: [Reference],
  own: Set<Text>,
) -> Bool {
  from = pull.reference.from
  references.has(pull.reference)
    and pull.distance >= 0
    and if is_library(from, own) {
      pulls.get(from) is some(earlier)
        and pull.distance == earlier.distance + 1
        and pull.root == earlier.root
        and pull.begins_with_request == earlier.begins_with_request
    } else {
      pull.distance == 0
        and pull.root == pull.reference.to
        and pull.begins_with_request == pull.reference.is_request()
    }
}

// `pulls` has every library piece that a chain leads to.
pub type Trace {
  pub readonly references: List<Reference>,
  pub readonly own: Set<Text>,
  pub readonly pulls: Map<Text, Pull>,
}
  claim every piece, pull in @pulls {
    is_library(piece, @own)
      and pull.reference.to == piece
      and leads_back(pull, @pulls, @references, @own)
  }
  claim every link in @references {
    if is_library(link.to, @own) and (not is_library(link.from, @own) or @pulls.has(link.from)) {
      @pulls.has(link.to)
    }
  }
  claim every link in @references { is_no_shortcut(link, @pulls, @own) }
  // So a chain always fits in a list, and a proof can count on `chain_to` to return one.
  claim every _, pull in @pulls { pull.distance < @pulls.size }

// Whether the pull of the piece that `link` leads to is as good as `link` itself would be.
spec fn is_no_shortcut(link: Reference, pulls: Map<Text, Pull>, own: Set<Text>) -> Bool {
  pull = pulls.get(link.to) else return true
  if not is_library(link.from, own) {
    return pull.rank() <= (if link.is_request() { 0 } else { 1 })
  }

  if pulls.get(link.from) is some(earlier) { pull.rank() <= earlier.rank() + 2 } else { true }
}

// The search is breadth first, so each piece gets one of its shortest chains. Requests go first,
// so that the link command wins a tie.
pub fn Trace.new(take references: List<Reference>, own: Set<Text>) -> Trace {
  claim result.references == references and identical(result.own, own)

  outgoing = group_by_source(references)
  var queue = references
    .filter(link => not is_library(link.from, own))
    .sorted_by(link => not link.is_request())
    .map(link => Pull {
      reference: link,
      distance: 0,
      root: link.to,
      begins_with_request: link.is_request(),
    })

  var pulls = Map<Text, Pull>(), next = 0

  // The rank of the last pull that was taken from the queue.
  spec var reached = 0
  while next < queue.size {
    invariant every pull in queue { leads_back(pull, pulls, references, own) }

    invariant every pull in queue { pull.distance <= pulls.size }
    invariant every _, pull in pulls { pull.distance < pulls.size }

    // Each reference that can be followed is in the queue, so none is left when that runs out.
    invariant every i in 0..next {
      if is_library(queue[i].reference.to, own) {
        pulls.get(queue[i].reference.to) is some(best) and best.rank() <= queue[i].rank()
      }
    }

    invariant every link in references {
      if not is_library(link.from, own) or pulls.has(link.from) {
        any pull in queue { pull.reference == link }
      }
    }

    // The queue is in order of rank, so the first pull to reach a piece is its best.
    invariant every j in next..queue.size {
      every i in next..j { queue[i].rank() <= queue[j].rank() }
    }

    invariant every i in next..queue.size { reached <= queue[i].rank() <= reached + 2 }
    invariant every _, done in pulls { done.rank() <= reached }

    pull = copy queue[next]
    spec reached = pull.rank()
    piece = pull.reference.to
    next += 1
    if not is_library(piece, own) or pulls.has(piece) { continue }
    pulls[piece] = pull
    if outgoing.get(piece) is some(links) {
      queue += links.map(link => Pull {
        reference: link,
        distance: pull.distance + 1,
        root: pull.root,
        begins_with_request: pull.begins_with_request,
      })
    }
  }

  Trace { references, own, pulls }
}

fn group_by_source(references: [Reference]) -> Map<Text, List<Reference>> {
  claim every link in references { result.get(link.from) is some(links) and links.has(link) }
  claim every from, links in result {
    every link in links { link.from == from and references.has(link) }
  }

  var groups = Map<Text, List<Reference>>()
  for link in references { groups.get_or_insert(link.from, []).push(link) }
  groups
}

// The references that lead from the application to `piece`, or none if no such chain exists.
pub fn Trace.chain_to(self, piece: Str) -> List<Reference>? {
  claim if result is some(chain) { is_chain_to(piece, chain, @references, @own) }
  claim (result is none) == not @pulls.has(piece)
  claim if result is some(chain) and @pulls.get(piece) is some(last) {
    chain.size == last.distance + 1 and chain[0].is_request() == last.begins_with_request
  }

  claim terminates
  claim never panics

  var pull = copy (try @pulls.get(piece))
  var chain: List<Reference> = [pull.reference]
  while is_library(pull.reference.from, @own) {
    decreases pull.distance
    invariant leads_back(pull, @pulls, @references, @own)
    invariant chain.size > 0 and chain[0] == pull.reference and chain[chain.size - 1].to == piece
    invariant chain.size + pull.distance == @pulls[piece].distance + 1
    invariant pull.begins_with_request == @pulls[piece].begins_with_request

    pull = @pulls.get(pull.reference.from) else panic("every pull leads back")
    chain.insert(0, pull.reference)
  }

  chain
}

// If the references hold any chain to a piece, or a path from a piece that has one, then `chain_to`
// finds one.
pub proof fn no_chain_is_missed(trace: Trace, piece: Str, path: [Reference]) {
  require is_path_to(piece, path, trace.references, trace.own)
  require not is_library(path[0].from, trace.own) or trace.pulls.has(path[0].from)
  claim trace.pulls.has(piece)

  last = path.size - 1
  if last > 0 { no_chain_is_missed(trace, path[last].from, path[..last]) }
}

// No chain to a piece is better than the one that `chain_to` finds.
pub proof fn no_chain_is_better(trace: Trace, piece: Str, chain: [Reference]) {
  require is_chain_to(piece, chain, trace.references, trace.own)
  claim trace.chain_to(piece) is some(found) and is_no_worse(found, chain)

  no_chain_outranks(trace, piece, chain)
}

proof fn no_chain_outranks(trace: Trace, piece: Str, chain: [Reference]) {
  require is_chain_to(piece, chain, trace.references, trace.own)
  claim trace.pulls.get(piece) is some(pull)
    and pull.rank() <= 2 * (chain.size - 1) + (if chain[0].is_request() { 0 } else { 1 })

  last = chain.size - 1
  if last > 0 { no_chain_outranks(trace, chain[last].from, chain[..last]) }
}
