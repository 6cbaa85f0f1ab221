// Merges the spans of several islands or passes into those of one pass over them all.
import ./islands { Island }
import ./machine { Machine }
import ./route { Span }

// The sweeps of one pass over these islands, from top to bottom.
pub fn spans_of(all: [Island], members: [Size]) -> List<Span> {
  var spans = List<Span>()
  for member in members {
    // Islands come in order of their top rows and skip no rows, so the rows that this one shares
    // with those before it are the last ones in `spans`.
    own = all[member].spans
    rows_from_top = if spans.last() is some(last) { max(last.row + 1 - own[0].row, 0) } else { 0 }
    top = spans.size - rows_from_top
    shared_rows = min(rows_from_top, own.size)
    for i, span in own[..shared_rows] { spans[top + i] = spans[top + i].with(span) }
    spans.extend(own[shared_rows..])
  }

  spans
}

// The spans of one pass over those of two.
pub fn merged(a: [Span], b: [Span]) -> List<Span> {
  claim result == merge_of(a, b)
  claim if go_down(a) and go_down(b) { go_down(result) and just_enclose(result, a, b) } by {
    merge_encloses(a, b)
  }

  Merger { a, b }.list()
}

// Whether one pass over both sets of spans has too far to go to be swept in `time`. For most pairs
// a few rows show that, which is what makes it affordable to try them all.
pub fn is_too_far(machine: Machine, a: [Span], b: [Span], time: Int) -> Bool {
  claim if result {
    1000 * machine.dot * route.least_dots(merge_of(a, b)) > time * machine.speed
  }

  most_dots = time * machine.speed / (1000 * machine.dot)
  var dots = 0, above: Span? = none
  spec var seen: [Span] = []
  for span in Merger { a, b } {
    invariant seen + _rest.remaining() == merge_of(a, b)
    invariant dots == route.least_dots(seen) and above == seen.last()

    dots += span.least_dots_after(above)
    spec seen = seen + [span]
    if dots > most_dots {
      proof route.more_rows_go_farther(merge_of(a, b), seen.size)
      return true
    }

    above = span
  }

  false
}

// The spans of two passes as those of one, a row at a time.
data Merger { a: [Span], b: [Span] }

Merger is Iterator {
  fn next(edit self) -> Span? {
    claim (old self).remaining() == if result is some(span) { [span] + @remaining() } else { [] }
    claim result is not none or @remaining().is_empty()

    is_in_a = @a.size > 0 and (@b.is_empty() or @a[0].row <= @b[0].row)
    is_in_b = @b.size > 0 and (@a.is_empty() or @b[0].row <= @a[0].row)
    span = if is_in_a and is_in_b {
      @a[0].with(@b[0])
    } else if is_in_a {
      @a[0]
    } else {
      try @b.first()
    }

    if is_in_a { @a = @a[1..] }
    if is_in_b { @b = @b[1..] }
    span
  }
}

spec fn Merger.remaining(self) -> [Span] { merge_of(@a, @b) }

pub spec fn merge_of(a: [Span], b: [Span]) -> [Span] {
  decreases a.size + b.size

  if a.is_empty() or b.is_empty() { return a + b }
  if a[0].row < b[0].row { return [a[0]] + merge_of(a[1..], b) }
  if b[0].row < a[0].row { return [b[0]] + merge_of(a, b[1..]) }
  [Span { row: a[0].row, left: min(a[0].left, b[0].left), right: max(a[0].right, b[0].right) }]
    + merge_of(a[1..], b[1..])
}

spec fn go_down(spans: [Span]) -> Bool {
  every j, span in spans {
    every i in 0..j { spans[i].row < span.row }
  }
}

// Each span of `a` and `b` is within one of `spans`, and those reach no farther than they must.
spec fn just_enclose(spans: [Span], a: [Span], b: [Span]) -> Bool {
  (every own in a { is_within(own, spans) })
    and (every own in b { is_within(own, spans) })
    and every span in spans {
      a.has(span) or b.has(span) or any one in a {
        any other in b {
          one.row == other.row
            and span == Span {
              row: one.row,
              left: min(one.left, other.left),
              right: max(one.right, other.right),
            }
        }
      }
    }
}

spec fn is_within(own: Span, spans: [Span]) -> Bool {
  any span in spans {
    span.row == own.row and span.left <= own.left and own.right <= span.right
  }
}

proof fn merge_encloses(a: [Span], b: [Span]) {
  require go_down(a) and go_down(b)
  claim go_down(merge_of(a, b)) and just_enclose(merge_of(a, b), a, b)
  decreases a.size + b.size

  if a.size > 0 and b.size > 0 {
    merge_encloses(a[Int(a[0].row <= b[0].row)..], b[Int(b[0].row <= a[0].row)..])
  }
}
