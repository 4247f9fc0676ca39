// Works out how far a build that passes is sure to go on passing, as a section grows.
//
// A larger growth may pass where a smaller one fails, since a gap can be in the padding between two
// sections, and a small section can be pushed right over a border. So a binary search won't do.
// But while the sections keep their order, their boxes and their sides of each gap, every rule only
// asks that one rising address stays below another.
import ./amounts { Amount, address_space }
import ./comparison { Comparison }
import ./drift { Demands, Edge, Pin }
import ./growth { Speed, by_address, known_borders }
import ./leeway { Ends }
import ./memory_map { MemoryMap }
import ./naming { Naming }
import ./obstacles { find_obstacles }
import ./sections { Section }
import ./solver { Fact }

// `ends_map` says that the byte above a known border is outside the map.
data KnownBorder { address: Amount, ends_map: Bool }

// What a map asks of any build.
pub type Survey {
  pub readonly map: read MemoryMap,
  naming: Naming,
  borders: List<KnownBorder>,
  gaps: List<Ends>,
}

pub fn Survey.new(map: MemoryMap) -> Survey {
  naming = Naming(map)
  borders = known_borders(map).map(address => KnownBorder {
    address,
    ends_map: not naming.areas.any(area => area.span.has(address)),
  })

  gaps = find_obstacles(map.towers)
    .filter_map(obstacle => if obstacle.part is :gap(ends) { ends } else { none })
  Survey { map, naming, borders, gaps }
}

// A section or a load image, on its way up.
data Mover { section: read Section, start: Edge, end: Edge }

// The most growth with which a section stays in the map, and is cut by no known border. One that's
// no larger than its rate may clear a border in a single step.
fn Survey.growth_uncut(self, mover: Mover) -> Amount {
  next = @borders.partition_point(border => border.address < mover.end.address)
  for KnownBorder { address, ends_map } in @borders[next..] {
    most = mover.end.growth_until(Edge { address })
    if ends_map or mover.start.address + (most + 1) * mover.start.rate < address { return most }
  }

  panic("a section that has passed is in the map")
}

// The most growth with which the sections are uncut, keep their order and are named as they were.
fn Survey.growth_in_place(self, movers: [Mover]) -> Amount {
  var most = address_space
  for at, mover in movers {
    last_start = @naming.last_like_start(mover.section)
    most = min(most, @growth_uncut(mover))
    most = min(most, mover.start.growth_until(Edge { address: last_start }))
    if movers.get(at + 1) is some(next) { most = min(most, mover.end.growth_until(next.start)) }
  }

  most
}

// Each held section stays in its boxes. Each gap stays empty if it is in `layout`, and otherwise
// stays between the same two sections.
fn Survey.demands(self, movers: [Mover], layout: [i128]) -> Demands {
  var demands = Demands {
    point_count: @map.point_count,
    facts: @map.kept,
    floors: [],
    ceilings: [],
  }

  for mover in movers {
    for holder in @naming.holders_of(mover.section) {
      box = holder.ends(@map)
      demands.ceilings.push(Pin { point: box.low, edge: mover.start })
      demands.floors.push(Pin { point: box.high, edge: mover.end })
    }
  }

  for gap in @gaps {
    if layout[gap.low] == layout[gap.high] {
      demands.facts.push(Fact { from: gap.low, to: gap.high, least: 0, most: 0 })
      continue
    }

    count_below = movers.partition_point(mover => mover.start.address < layout[gap.low])
    if movers.get(count_below - 1) is some(below) {
      demands.floors.push(Pin { point: gap.low, edge: below.end })
    }

    if movers.get(count_below) is some(above) {
      demands.ceilings.push(Pin { point: gap.high, edge: above.start })
    }
  }

  demands
}

// A build that has passed also passes with this much growth, and with any less. It may with more.
pub fn Survey.stride(self, passed: Comparison, speeds: [Speed]) -> Amount {
  sections = passed.build.sections
  movers = by_address(sections).map(index => Mover {
    section: sections[index],
    start: Edge { address: sections[index].start, rate: speeds[index].start },
    end: Edge { address: sections[index].end, rate: speeds[index].end },
  })

  min(@growth_in_place(movers), @demands(movers, passed.layout).most_growth())
}
