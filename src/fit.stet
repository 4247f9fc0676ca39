// The rules for where a section may be, on plain ranges of addresses.
import ./amounts { Amount }
import ./sections { Section }

// What lies between two neighboring borders whose addresses are known. `end` is one past its last
// byte.
pub data Span { start: Amount, end: Amount, is_gap: Bool }

pub fn Span.has(self, address: Amount) -> Bool { @start <= address < @end }

// Each case holds the index of a span.
pub type Misfit = in_gap(Size) | runs_past(Size) | starts_before(Size) | outside

// The spans of all towers are given together, so those of a view lie within their parent's. Where a
// section runs past several, this names the innermost of those that end first.
pub fn misfit(section: Section, spans: [Span]) -> Misfit? {
  var tightest: Size? = none
  for index, span in spans {
    if not span.has(section.start) { continue }
    if span.is_gap { return :in_gap(index) }
    is_tighter = tightest is not some(best)
      or span.end < spans[best].end
      or (span.end == spans[best].end and span.start >= spans[best].start)
    if is_tighter { tightest = index }
  }

  if tightest is some(index) and section.end > spans[index].end { return :runs_past(index) }
  if spans.find_where(span => section.start < span.start < section.end) is some(index) {
    return :starts_before(index)
  }

  if tightest is none { :outside } else { none }
}

// Sections in order of their first bytes.
pub type Placement { pub readonly sections: List<Section> }

pub fn Placement.new(sections: [Section]) -> Placement {
  Placement { sections: sections.sorted_by(section => section.start) }
}

// Pairs each section that begins inside earlier ones with the one of those that reaches farthest.
pub fn Placement.overlaps(self) -> List<(Size, Size)> {
  var pairs = List<(Size, Size)>(), farthest = 0
  for index in 1..@sections.size {
    if @sections[index].start < @sections[farthest].end { pairs.push((farthest, index)) }
    if @sections[index].end > @sections[farthest].end { farthest = index }
  }

  pairs
}

// How many of a span's bytes are in at least one section.
pub fn Placement.used(self, span: Span) -> i128 {
  var total: i128 = 0, reached: i128 = span.start
  for section in @sections {
    from = max(section.start, reached)
    to = min(section.end, span.end)
    if from < to {
      total += to - from
      reached = to
    }
  }

  total
}
