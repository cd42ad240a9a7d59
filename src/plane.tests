// Finds a few makeups that stand for all of a product's, so that a model can be exact about labels.
//
// Three shares that add up to 1 are a point in a plane. A product's makeups fill a convex polygon
// there, and each threshold is a line across it, or three lines if it limits any one ingredient.
// Those cut it into areas, edges and corners, and no condition changes inside any of those pieces.

import ./model { Makeup, Model }
import ./ratio { Ratio, fraction, whole }

// The corners of a convex polygon, in order. There are two for an edge, and one for a point.
data Piece { corners: List<Makeup> }

// Returns a makeup from the inside of each piece.
pub fn samples(plain: Model) -> List<Makeup> {
  var pieces: List<Piece> = [hull(plain.extremes)]
  for condition in plain.rules.flat_map(rule => model.conditions_of(rule)) {
    weights = plain.weights(condition.total)
    lines: List<List<Ratio>> = match condition.total.measure {
      :sum => [weights]
      :largest_single => List.filled_by(3, one => {
        List.filled_by(3, at => if at == one { weights[at] } else { whole(0) })
      })
    }

    for line in lines {
      excesses =
        model.without(condition.total.left_out, line.map(weight => weight.sub(condition.threshold)))
      pieces = pieces.flat_map(piece => piece.cut(excesses))
    }
  }

  pieces.map(piece => piece.center())
}

// Returns makeups that include those where the largest single amount is least and greatest. It's
// linear in each piece where the amounts keep their order, so its extremes are at their corners.
pub fn turning_points(extremes: [Makeup], weights: [Ratio]) -> List<Makeup> {
  var pieces: List<Piece> = [hull(extremes)]
  for (first, second) in [(0, 1), (0, 2), (1, 2)] {
    var difference = List.filled(3, whole(0))
    difference[first] = weights[first]
    difference[second] = weights[second].neg()
    pieces = pieces.flat_map(piece => piece.cut(difference))
  }

  pieces.flat_map(piece => piece.corners)
}

// Returns the parts that are below, on and above the line where these weights total 0.
fn Piece.cut(self, weights: [Ratio]) -> List<Piece> {
  heights = @corners.map(corner => corner.total(weights))
  var outline = List<(Makeup, Int)>()
  for at, corner in @corners {
    outline.push((corner, heights[at].sign()))
    next = (at + 1) % @corners.size
    if heights[at].sign() * heights[next].sign() < 0 {
      portion = heights[at].div(heights[at].sub(heights[next]))
      outline.push_unique((toward(corner, @corners[next], portion), 0))
    }
  }

  sides = [-1, 0, 1].filter(side => outline.any(point => point.1 == side))
  sides.map(side => Piece {
    corners: outline.filter(point => point.1 == side or point.1 == 0).map(point => point.0),
  })
}

fn Piece.center(self) -> Makeup {
  var center = copy @corners[0]
  for at in 1..@corners.size { center = toward(center, @corners[at], fraction(1, at + 1)) }
  center
}

// Returns the makeup that's this portion of the way from one to another.
pub fn toward(from: Makeup, to: Makeup, portion: Ratio) -> Makeup {
  rest = whole(1).sub(portion)
  Makeup {
    shares: List.filled_by(3, at => from.shares[at].mul(rest).add(to.shares[at].mul(portion))),
  }
}

// Returns the smallest convex polygon around the points, by Andrew's monotone chain.
fn hull(points: [Makeup]) -> Piece {
  if points.size == 1 { return Piece { corners: points } }

  var sorted = copy points
  sorted.sort_with((p, q) => p.shares[1].compare(q.shares[1]) < 0)
  sorted.sort_with((p, q) => p.shares[0].compare(q.shares[0]) < 0)
  Piece { corners: half_hull(sorted) + half_hull(sorted.reversed()) }
}

fn half_hull(sorted: [Makeup]) -> List<Makeup> {
  var chain = List<Makeup>()
  for point in sorted {
    while chain.size >= 2 and not turns_left(chain[chain.size - 2], chain[chain.size - 1], point) {
      _ = chain.pop()
    }

    chain.push(point)
  }

  chain[..chain.size - 1]
}

fn turns_left(p: Makeup, q: Makeup, r: Makeup) -> Bool {
  across = q.shares[0].sub(p.shares[0]).mul(r.shares[1].sub(p.shares[1]))
  across.compare(q.shares[1].sub(p.shares[1]).mul(r.shares[0].sub(p.shares[0]))) > 0
}
