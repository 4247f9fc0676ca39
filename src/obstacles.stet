// Finds what a section has to stay clear of, besides the stretches between known borders.
import ./amounts { Amount }
import ./leeway { Ends }
import ./memory_map { SolvedTower }
import ./sections { Section }

// What's in the way: the known address where a region starts or ends, or a gap, which may move.
pub type Part = start(Amount) | end(Amount) | gap(Ends)

pub data Obstacle { name: Text, part: Part }

spec fn position(layout: [i128], point: Int) -> Int { layout.get(point) else 0 }

pub spec fn shares_no_byte(section: Section, low: Int, high: Int, layout: [i128]) -> Bool {
  min(section.end, position(layout, high)) <= max(section.start, position(layout, low))
}

pub spec fn misses(section: Section, obstacle: Obstacle, layout: [i128]) -> Bool {
  match obstacle.part {
    :start(border) | :end(border) => not (section.start < border < section.end)
    :gap(ends) => shares_no_byte(section, ends.low, ends.high, layout)
  }
}

pub spec fn misses_all(section: Section, obstacles: [Obstacle], layout: [i128]) -> Bool {
  every obstacle in obstacles { misses(section, obstacle, layout) }
}

pub fn Obstacle.is_hit_by(self, section: Section, layout: [i128]) -> Bool {
  claim result == not misses(section, self, layout)

  match @part {
    :start(border) | :end(border) => section.start < border < section.end
    :gap(ends) =>
      section.start < layout[ends.high] and layout[ends.low] < min(section.end, layout[ends.high])
  }
}

spec fn is_lone(tower: SolvedTower, rank: Int) -> Bool {
  every other in 0..tower.regions.size + 1 { (tower.border(other) is not none) == (other == rank) }
}

pub spec fn crosses_no_lone_border(section: Section, tower: SolvedTower) -> Bool {
  every rank in 0..tower.regions.size + 1 {
    if is_lone(tower, rank) and tower.border(rank) is some(border) {
      not (section.start < border < section.end)
    }
  }
}

// A tower's only known border is at the end of no stretch.
fn lone_border(tower: SolvedTower) -> Obstacle? {
  claim every section: Section {
    every layout: [i128] {
      crosses_no_lone_border(section, tower)
        == (result is not some(found) or misses(section, found, layout))
    }
  }

  borders = tower.borders()
  rank = try borders.find_where(border => border is not none)
  if borders[rank + 1..].any(border => border is not none) { return none }
  address = try borders[rank]
  (region, part) = if rank == 0 { (0, Part.start(address)) } else { (rank - 1, Part.end(address)) }
  Obstacle { name: tower.ascending()[region].name, part }
}

spec fn misses_region(section: Section, tower: SolvedTower, rank: Int, layout: [i128]) -> Bool {
  shares_no_byte(section, tower.points.get(rank) else 0, tower.points.get(rank + 1) else 0, layout)
}

// With the borders placed like this, no gap of a tower has a byte of a section.
pub spec fn misses_gaps(section: Section, tower: SolvedTower, layout: [i128]) -> Bool {
  every rank in 0..tower.regions.size {
    if tower.region(rank).is_gap { misses_region(section, tower, rank, layout) }
  }
}

fn gaps_of(tower: SolvedTower) -> List<Obstacle> {
  claim every section: Section {
    every layout: [i128] {
      misses_all(section, result, layout) == misses_gaps(section, tower, layout)
    }
  }

  var gaps = List<Obstacle>()
  for rank, region in tower.ascending() {
    invariant every section: Section {
      every layout: [i128] {
        misses_all(section, gaps, layout) == every done in 0..rank {
          if tower.region(done).is_gap { misses_region(section, tower, done, layout) }
        }
      }
    }

    ends = Ends { low: tower.points[rank], high: tower.points[rank + 1] }
    if region.is_gap { gaps.push(Obstacle { name: region.name, part: :gap(ends) }) }
  }

  gaps
}

pub spec fn is_unobstructed(section: Section, towers: [SolvedTower], layout: [i128]) -> Bool {
  every tower in towers {
    crosses_no_lone_border(section, tower) and misses_gaps(section, tower, layout)
  }
}

pub fn find_obstacles(towers: [SolvedTower]) -> List<Obstacle> {
  claim every section: Section {
    every layout: [i128] {
      misses_all(section, result, layout) == is_unobstructed(section, towers, layout)
    }
  }

  var obstacles = List<Obstacle>()
  for tower in towers {
    if lone_border(tower) is some(border) { obstacles.push(border) }
    obstacles.append(gaps_of(tower))
  }

  obstacles
}
