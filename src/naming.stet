// Finds the boxes that name a section, and which of them it's held to.
import ./amounts { Amount, address_space }
import ./areas { Area, find_areas, find_open_ends, find_outlying_ends }
import ./fit { Span }
import ./leeway { Ends, Limits, find_extremes }
import ./memory_map { MemoryMap, Region }
import ./problems { Problem, misplaced_problem, oversize_problem }
import ./sections { Section }

// How a box lies among its tower's known borders. That decides what it asks of a section.
pub type Footing =
  | fixed     // Both its borders are known.
  | shared    // It's one of several boxes between two known borders.
  | open      // It's in a view's open end that can't lie outside the map.
  | outlying  // It's in any open end, and counts only if no other kind names the section.

// A box that names a section. `area` is an index into the map's areas, and the open ends are
// numbered on from those. `span` is that of its area, except that an outlying box has its own, from
// its lowest start to its highest end.
pub data Namer { tower: Size, rank: Size, area: Size, span: Span, footing: Footing }

pub fn Namer.region(self, map: MemoryMap) -> read Region {
  map.towers[@tower].regions[map.towers[@tower].position_of(@rank)]
}

pub fn Namer.ends(self, map: MemoryMap) -> Ends {
  Ends { low: map.towers[@tower].points[@rank], high: map.towers[@tower].points[@rank + 1] }
}

// Whether a section may start in this box, as far as its name is concerned. Holding it to the box
// looks closer, but no section is held to an outlying one.
fn Namer.may_have(self, section: Section, map: MemoryMap) -> Bool {
  @span.has(section.start) and (@footing != :outlying or @region(map).size?.value != 0)
}

fn Namer.may_have_any(self, sections: [Section], map: MemoryMap) -> Bool {
  sections.any(section => @may_have(section, map))
}

// Whether this box is in a view of the other, and may have some of its bytes.
fn Namer.refines(self, outer: Namer, map: MemoryMap) -> Bool {
  @tower != outer.tower
    and @span.start < outer.span.end
    and outer.span.start < @span.end
    and map.enlarges(@tower, outer.tower, map.towers[outer.tower].position_of(outer.rank))
}

// A box leaves a section to any view of it that names the section too. If views enlarge each other
// in a ring, none is innermost.
fn innermost(boxes: [Namer], map: MemoryMap) -> List<Namer> {
  in_views = boxes.filter(box => map.towers[box.tower].is_view())
  inner = boxes.filter(box => not in_views.any(other => other.refines(box, map)))
  if inner.is_empty() { copy boxes } else { inner }
}

// A box is meant for a section if it has the section's name, or lists it as in ".text + .rodata".
fn names_in(region: Region) -> Set<Text> {
  name = region.name.lower_ascii()
  Set.of(name.words().filter(word => word.starts_with(".")).map(word => Text(word)) + [name])
}

// The boxes that have each name, in the order that they were added.
type ByName = Map<Text, List<Namer>>

fn add_boxes(edit by_name: ByName, area: Area, index: Size, footing: Footing, extremes: Limits) {
  for member, region in area.regions {
    (low, high) = (area.points[member], area.points[member + 1])
    span = if footing == :outlying {
      Span { start: extremes.lowest[low], end: extremes.highest[high], is_gap: region.is_gap }
    } else {
      area.span
    }

    box = Namer { tower: area.tower, rank: area.first_rank + member, area: index, span, footing }
    for name in names_in(region) { by_name.get_or_insert(name, []).push(box) }
  }
}

// A map's areas, and its boxes by name. `homes` has all but the outlying ones.
pub type Naming {
  pub readonly map: read MemoryMap,
  pub readonly areas: List<Area>,
  homes: ByName,
  outliers: ByName,
}

pub fn Naming.new(map: MemoryMap) -> Naming {
  claim identical(result.map, map) and result.areas == find_areas(map)

  areas = find_areas(map)
  extremes = find_extremes(map.point_count, map.kept)
  var homes: ByName = Map(), outliers: ByName = Map()
  for index, area in areas {
    footing: Footing = if area.regions.size == 1 { :fixed } else { :shared }
    add_boxes(edit homes, area, index, footing, extremes)
  }

  for at, end in find_open_ends(map, areas, extremes) {
    add_boxes(edit homes, end, areas.size + at, :open, extremes)
  }

  for at, end in find_outlying_ends(map, extremes) {
    add_boxes(edit outliers, end, areas.size + at, :outlying, extremes)
  }

  Naming { map, areas, homes, outliers }
}

// Whether a section starts between the same known borders as this box.
fn Namer.is_around(self, section: Section) -> Bool {
  @footing is :fixed | :shared and @span.has(section.start)
}

// A box's size may be known although its place isn't, and then no border would catch a section
// that's larger. It has to be the only box with the name that's around the section.
fn too_large(section: Section, homes: [Namer], map: MemoryMap) -> Problem? {
  at = try homes.find_where(home => home.is_around(section))
  box = homes[at]
  if box.footing == :fixed or homes[at + 1..].any(home => home.is_around(section)) { return none }
  region = box.region(map)
  excess = section.end - section.start - (try region.size).value
  if excess > 0 {
    oversize_problem(section, region, excess, map.address_digits)
  } else {
    none
  }
}

// One of the lines and load images that share a name has to start in an innermost box with it.
fn away_from(boxes: [Namer], copies: [Section], map: MemoryMap) -> Problem? {
  inner = innermost(boxes, map)
  if inner.any(box => box.may_have_any(copies, map)) { return none }

  // Past the known borders, even an outer box is cited if the section can't be in it.
  missed = if inner[0].footing == :outlying {
    boxes.first_where(box => not box.may_have_any(copies, map)) else panic("one is innermost")
  } else {
    inner[0]
  }

  misplaced_problem(copies[0], missed.region(map), map.address_digits)
}

// The sections that don't suit the boxes that name them, wherever the unknown borders are.
pub fn Naming.problems(self, sections: [Section]) -> List<Problem> {
  var problems = List<Problem>()
  for name, copies in sections.group_by(section => section.name.lower_ascii()) {
    if @homes.get(name) is some(homes) {
      problems.append(copies.filter_map(section => too_large(section, homes, @map)))
    }

    boxes = @homes.get(name) else @outliers.get(name) else continue
    if away_from(boxes, copies, @map) is some(problem) { problems.push(problem) }
  }

  problems
}

// Whether a section may start in another box that names it, which isn't in a view or a parent of
// this one.
fn Namer.has_rival(self, section: Section, boxes: [Namer], map: MemoryMap) -> Bool {
  boxes.any(other => {
    other != self
      and other.span.has(section.start)
      and not @refines(other, map)
      and not other.refines(self, map)
  })
}

// The boxes with an unknown border that a section is held to, from the innermost. Each is the only
// one of its area to name the section. A load image isn't held in the area where its section runs.
pub fn Naming.holders_of(self, section: Section) -> List<Namer> {
  boxes = @homes.get(section.name.lower_ascii()) else return []
  var holders = List<Namer>()
  for in_area in boxes.chunks_by(box => box.area) {
    [box] = in_area else continue
    runs_here = section.runs_at is some(start) and box.span.has(start)
    if not box.span.has(section.start) or runs_here { continue }
    is_held = match box.footing {
      :shared => true
      :open => not box.has_rival(section, boxes, @map)
      :fixed | :outlying => false
    }

    if is_held { holders.push(box) }
  }

  holders.sorted_by(box => box.span.end - box.span.start)
}

// The box that a section is held to in one of the map's areas, by its index among the regions.
pub fn Naming.holder_in(self, area: Size, section: Section) -> Size? {
  box = try @holders_of(section).first_where(box => box.area == area)
  box.rank - @areas[area].first_rank
}

// A section's start can rise to this address without changing which boxes hold it or its load
// image, and without leaving the boxes that name it.
pub fn Naming.last_like_start(self, section: Section) -> Amount {
  name = section.name.lower_ascii()
  change = if @homes.get(name) is some(boxes) {
    boxes
      .flat_map(box => [box.span.start, box.span.end])
      .filter(address => address > section.start)
      .min()
  } else if @outliers.get(name) is some(boxes) {
    innermost(boxes, @map).filter(box => box.may_have(section, @map)).map(box => box.span.end).max()
  } else {
    none
  }

  (change else address_space) - 1
}
