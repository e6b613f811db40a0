// Chooses the best dividing line for one flaw. It tries the likeliest few, along with their copies,
// to see what parts they really leave.
import ./candidates
import ./flaws { Curves, Flaw }
import ./prices
import ./regions { Region }
import ./symmetry { Edge, Move, Node, Symmetry }
import ./tails
import ./window { Line }
import ./workpiece { Workpiece }

// How many lines are tried for a flaw, and how many more if none of those helps.
const usual_trials = 12
const most_trials = 48

// A line, and the pieces that it and its copies leave of one piece.
pub data Division { line: Line, parts: List<Region> }

// `flaws` has a list for each part, and `price` is the lead that's spent for each flaw mended.
data Offer { division: Division, flaws: List<List<Flaw>>, price: F64 }

// A workpiece, and the flaws that lines are tried against.
pub type Bench {
  pub readonly work: read Workpiece,
  curves: Curves = :round,
  known_tail: Bool? = none,  // Whether the piece has a tail, once that's been needed.
  pub readonly flaws: List<Flaw>,
}

pub fn Bench.new(work: Workpiece) -> Bench {
  Bench { work, flaws: flaws.find(work.region.shape, work.limits, :round) }
}

// In the order that they're best mended in.
pub fn Bench.flaws_to_mend(self) -> List<Flaw> {
  @flaws.sorted_by(flaw => (Int(flaw.kind), -flaw.severity))
}

// At first only the round parts of deep curves count. A line that ties two holes together joins
// their curves into a longer one, so it would seem to make things worse.
pub fn Bench.count_whole_curves(edit self) {
  @curves = :whole
  @flaws = @flaws.filter(flaw => flaw.kind != :deep_curve)
    + flaws.find_deep_curves(@work.region.shape, @work.limits, :whole)
}

// The line that mends the most for the least lead, of those that the caller allows.
pub fn Bench.best_division(edit self, flaw: Flaw, allows: fn(Line) -> Bool) -> Division? {
  shortlist = candidates.shortlist(@work, flaw, most_trials)
  var offers = List<Offer>()
  for trial, line in shortlist {
    if @offer(line) is some(offer) { offers.push(offer) }
    if trial + 1 < min(usual_trials, shortlist.size) { continue }

    // Tails are slow to find, so that's left until a line would be chosen.
    while offers.find_min_by(offer => offer.price) is some(cheapest) {
      best = offers.remove(cheapest)
      if not @gains_tail(best) and allows(best.division.line) { return best.division }
    }
  }

  none
}

// Tries a line with its copies. It's none if they don't help.
fn Bench.offer(edit self, line: Line) -> Offer? {
  moves = @work.moves_for(line)
  parts = divide(@work.symmetry, @work.region, line, moves)
  if @ends_new_tail(line.edge, parts) { return none }
  if not parts.all(part => part.shape.has_room(@work.limits.neck)) { return none }

  left = parts.map(part => flaws.find(part.shape, @work.limits, @curves))
  mended = severity(@flaws) - severity(left.flat_map(each => each))
  if mended < 0.05 { return none }

  cost = prices.cost(@work, line.edge, moves, parts)
  Offer { division: Division { line, parts }, flaws: left, price: cost / mended }
}

// Whether a part has a thin tail, though the piece has none.
fn Bench.gains_tail(edit self, offer: Offer) -> Bool {
  if @known_tail == true { return false }
  for at, part in offer.division.parts {
    if flaws.find_tails(part.shape, @work.limits, offer.flaws[at]).size > 0 {
      return not @has_tail()
    }
  }

  false
}

// A quick test for the usual way to gain one, which is by a line across a long neck.
fn Bench.ends_new_tail(edit self, edge: Edge, parts: [Region]) -> Bool {
  ends_tail = parts.any(part => part.shape.vertices().any(vertex => {
    [edge.from, edge.to].has(part.node(vertex))
      and tails.is_plainly_in_tail(part.shape, vertex, @work.limits.neck)
  }))

  ends_tail and not @has_tail()
}

fn Bench.has_tail(edit self) -> Bool {
  if @known_tail is none {
    @known_tail = flaws.find_tails(@work.region.shape, @work.limits, @flaws).size > 0
  }

  @known_tail == true
}

// The parts that a line leaves, when it's made under each of these moves.
pub fn divide(symmetry: Symmetry, piece: Region, line: Line, moves: [Move]) -> List<Region> {
  var stops = Map<Edge, List<Node>>()
  if line.lands_on is some(edge) {
    for move in moves {
      stops.get_or_insert(symmetry.moved_edge(edge, move).undirected(), [])
        .push(symmetry.moved_node(line.edge.to, move))
    }
  }

  lines = Set.of(moves.map(move => symmetry.moved_edge(line.edge, move).undirected()))
  piece.divided(symmetry, lines.keys(), stops)
}

fn severity(found: [Flaw]) -> F64 { found.sum(flaw => flaw.severity) }
