// Chooses the best dividing line for one flaw. It tries the likeliest few, along with their copies,
// to see what parts they really leave.
import ./candidates
import ./first_tails { PieceGuard }
import ./flaws { Curves, Flaw }
import ./prices
import ./regions { Region }
import ./symmetry { Edge, Move, Node, Symmetry }
import ./window { Line }
import ./workpiece { Workpiece }

// How many lines are tried for a flaw, and how many more if none of those helps.
const usual_trials = 12
const most_trials = 48

// A line, and the pieces that it and its copies leave of one piece.
pub data Division { line: Line, parts: List<Region> }

// The line is added under each of these moves.
pub fn Division.new(symmetry: Symmetry, piece: Region, line: Line, moves: [Move]) -> Division {
  var stops = Map<Edge, List<Node>>()
  if line.lands_on is some(edge) {
    for move in moves {
      stops.get_or_insert(symmetry.moved_edge(edge, move).undirected(), [])
        .push(symmetry.moved_node(line.edge.to, move))
    }
  }

  lines = Set.of(moves.map(move => symmetry.moved_edge(line.edge, move).undirected()))
  Division { line, parts: piece.divided(symmetry, lines.keys(), stops) }
}

pub fn Division.leaves_room(self, width: F64) -> Bool {
  @parts.all(part => part.shape.has_room(width))
}

// `flaws` has a list for each part, and `price` is the lead that's spent for each flaw mended.
data Offer { division: Division, flaws: List<List<Flaw>>, price: F64 }

// A workpiece, and the flaws that lines are tried against. `curves` is how those were found, and
// the parts that a line leaves are measured in the same way.
pub type Bench { pub readonly work: read Workpiece, curves: Curves, pub readonly flaws: List<Flaw> }

// This counts only the round parts of deep curves. A line that ties two holes together joins their
// curves into a longer one, so it would otherwise seem to make things worse.
pub fn Bench.for_round_curves(work: Workpiece) -> Bench {
  Bench { work, curves: :round, flaws: flaws.find(work.region.shape, work.limits, :round) }
}

// A second bench, which counts all of each deep curve. The other flaws needn't be found again.
pub fn Bench.for_whole_curves(self) -> Bench {
  others = @flaws.filter(flaw => flaw.kind != :deep_curve)
  curves = flaws.find_deep_curves(@work.region.shape, @work.limits, :whole)
  Bench { work: @work, curves: :whole, flaws: others + curves }
}

// In the order that they're best mended in.
pub fn Bench.flaws_to_mend(self) -> List<Flaw> {
  @flaws.sorted_by(flaw => (Int(flaw.kind), -flaw.severity))
}

// Offers divisions to `accept`, starting with the one that mends the most for the least lead, and
// returns its first answer.
pub fn Bench.best_division(
  self,
  flaw: Flaw,
  edit guard: PieceGuard,
  accept: fn(Division) -> Division?,
) -> Division? {
  shortlist = candidates.shortlist(@work, flaw, most_trials)
  var offers = List<Offer>()
  for trial, line in shortlist {
    if @offer(line, edit guard) is some(offer) { offers.push(offer) }
    if trial + 1 < min(usual_trials, shortlist.size) { continue }

    // Tails are slow to find, so that's left until a line would be chosen.
    while offers.find_min_by(offer => offer.price) is some(cheapest) {
      best = offers.remove(cheapest)
      if guard.forbids(best.division.parts, best.flaws) { continue }
      if accept(best.division) is some(accepted) { return accepted }
    }
  }

  none
}

// Tries a line with its copies. It's none if they don't help.
fn Bench.offer(self, line: Line, edit guard: PieceGuard) -> Offer? {
  moves = @work.moves_for(line)
  division = Division.new(@work.symmetry, @work.region, line, moves)
  if guard.plainly_forbids(line.edge, division.parts) { return none }
  if not division.leaves_room(@work.limits.neck) { return none }

  left = division.parts.map(part => flaws.find(part.shape, @work.limits, @curves))
  mended = severity(@flaws) - severity(left.flat_map(each => each))
  if mended < 0.05 { return none }

  cost = prices.cost(@work, line.edge, moves, division.parts)
  Offer { division, flaws: left, price: cost / mended }
}

fn severity(found: [Flaw]) -> F64 { found.sum(flaw => flaw.severity) }
