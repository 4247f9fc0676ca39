// The rules for where a section may be, on plain ranges of addresses.
import ./amounts { Amount }
import ./sections { Section }

// A range of addresses. `end` is one past its last byte.
pub data Span { start: Amount, end: Amount, is_gap: Bool } where start <= end

pub fn Span.has(self, address: Amount) -> Bool { @start <= address < @end }

// Each case holds the index of a span.
pub type Misfit = in_gap(Size) | runs_past(Size) | starts_before(Size) | outside

// Some region holds all of the section, no border cuts it, and none of it is in a gap.
pub spec fn fits(section: Section, spans: [Span]) -> Bool {
  (any span in spans { span.start <= section.start and section.end <= span.end })
    and every span in spans {
      not (section.start < span.start < section.end)
        and not (section.start < span.end < section.end)
        and (if span.is_gap { span.end <= section.start or section.end <= span.start })
    }
}

// Each span lies between two known borders. Those of all towers are given together, so a view's lie
// within their parent's. Where a section runs past several, this names the innermost of those that
// end first.
pub fn misfit(section: Section, spans: [Span]) -> Misfit? {
  claim (result is none) == fits(section, spans)

  var tightest: Size? = none
  for index, span in spans {
    invariant every earlier in spans[..index] {
      if earlier.has(section.start) {
        not earlier.is_gap and tightest is some(best) and spans[best].end <= earlier.end
      }
    }

    if not span.has(section.start) { continue }
    if span.is_gap { return :in_gap(index) }
    is_tighter = tightest is not some(best)
      or span.end < spans[best].end
      or (span.end == spans[best].end and span.start >= spans[best].start)
    if is_tighter { tightest = index }
  }

  if tightest is some(index) and section.end > spans[index].end { return :runs_past(index) }
  if spans.find_where(span => section.start < span.start < section.end) is some(index) {
    return :starts_before(index)
  }

  if tightest is none { :outside } else { none }
}

pub spec fn are_ascending(sections: [Section]) -> Bool {
  every i in 0..sections.size {
    every j in 0..i { sections[j].start <= sections[i].start }
  }
}

// Sections in order of their first bytes.
pub type SortedSections { pub readonly sections: List<Section> }
  claim are_ascending(@sections)

pub fn SortedSections.new(sections: [Section]) -> SortedSections {
  claim is_permutation(result.sections, sections)
  claim are_apart(result.sections) == are_apart(sections)

  SortedSections { sections: sections.sorted_by(section => section.start) }
}

spec fn share_a_byte(one: Section, other: Section) -> Bool {
  max(one.start, other.start) < min(one.end, other.end)
}

pub spec fn are_apart(sections: [Section]) -> Bool {
  every i in 0..sections.size {
    every j in 0..i { not share_a_byte(sections[j], sections[i]) }
  }
}

// Pairs each section that begins inside earlier ones with the one of those that reaches farthest.
pub fn SortedSections.overlaps(self) -> List<(Size, Size)> {
  // Every pair really shares a byte, and if there's none, no two sections do.
  claim every pair in result {
    pair.0 < pair.1 < @sections.size and share_a_byte(@sections[pair.0], @sections[pair.1])
  }

  claim result.is_empty() == are_apart(@sections)

  var pairs = List<(Size, Size)>(), farthest = 0
  for index in 1..@sections.size {
    // So a section that begins past the farthest one is clear of all the earlier ones.
    invariant every j in 0..min(index, @sections.size) {
      @sections[j].end <= @sections[farthest].end
    }

    if @sections[index].start < @sections[farthest].end { pairs.push((farthest, index)) }
    if @sections[index].end > @sections[farthest].end { farthest = index }
  }

  pairs
}

spec fn is_covered(sections: [Section], byte: Int) -> Bool {
  any section in sections { section.start <= byte < section.end }
}

// Counts, one at a time, the bytes from `start` up to `end` that are in some section.
pub spec fn covered_count(sections: [Section], start: Int, end: Int) -> Int {
  decreases max(end - start, 0)

  if end <= start { return 0 }
  covered_count(sections, start, end - 1) + if is_covered(sections, end - 1) { 1 } else { 0 }
}

pub proof fn count_over_section(sections: [Section], index: Int, start: Int, from: Int, to: Int) {
  require 0 <= index < sections.size and start <= from <= to
  require sections[index].start <= from and to <= sections[index].end
  claim covered_count(sections, start, to) == covered_count(sections, start, from) + to - from
  decreases to - from

  if from < to { count_over_section(sections, index, start, from, to - 1) }
}

pub proof fn order_is_not_counted(one: [Section], other: [Section], start: Int, end: Int) {
  require is_permutation(one, other)
  claim covered_count(one, start, end) == covered_count(other, start, end)
  decreases max(end - start, 0)

  if start < end { order_is_not_counted(one, other, start, end - 1) }
}

// How many of a span's bytes are in at least one section.
pub fn SortedSections.used(self, span: Span) -> i128 {
  claim result == covered_count(@sections, span.start, span.end)
  claim 0 <= result <= span.end - span.start

  var total: i128 = 0, reached: i128 = span.start
  for index, section in @sections {
    invariant total == covered_count(@sections, span.start, reached)
    invariant every j in 0..index {
      reached == span.end or @sections[j].end <= reached or span.end <= @sections[j].start
    }

    from = max(section.start, reached)
    to = min(section.end, span.end)
    if from < to {
      proof count_over_section(@sections, index, span.start, from, to)
      total += to - from
      reached = to
    }
  }

  total
}
