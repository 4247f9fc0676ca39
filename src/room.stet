// Works out how far a build's sections can grow.
import ./amounts { address_space }
import ./comparison { Comparison, compare }
import ./growth { Speed, find_speeds, grow, is_grown }
import ./memory_map { MemoryMap }
import ./requests { Request }
import ./sections { Build, Section, out_of_addresses }
import ./stride { Survey }

// `blocked` has the first problem.
type Trial = passed(Comparison) | blocked(Text)

fn try_growth(map: MemoryMap, build: Build, speeds: [Speed], growth: i128) -> Trial {
  claim if result is :passed(found) {
    is_grown(found.build.sections, build.sections, speeds, growth)
      and compare(map, found.build).problems.is_empty()
  }

  claim if result is :blocked(message) {
    grow(build, speeds, growth) failed _ or any grow(from, at, amount) returned grown {
      from == build
        and at == speeds
        and amount == growth
        and compare(map, grown).problems.first()?.message == message
    }
  }

  grown = grow(build, speeds, growth) catch e { return :blocked(out_of_addresses(e.name)) }
  found = compare(map, grown)
  if found.problems.first() is some(problem) { :blocked(problem.message) } else { :passed(found) }
}

// `grown` is the build with that growth. `problem` is the first that one byte more would cause,
// unless no more was wanted.
data Reach { growth: i128, grown: Comparison, problem: Text? }

// Grows a build that has passed, by up to `wanted` bytes, until the next would make it fail.
fn find_reach(survey: Survey, given: Comparison, speeds: [Speed], wanted: i128) -> Reach {
  require wanted >= 0
  claim 0 <= result.growth <= wanted and (result.problem is none) == (result.growth == wanted)
  claim try_growth(survey.map, given.build, speeds, result.growth) == :passed(result.grown)
  claim if result.problem is some(problem) {
    try_growth(survey.map, given.build, speeds, result.growth + 1) == :blocked(problem)
  }

  var growth = min(survey.stride(given, speeds), wanted), problem: Text? = none
  while growth < wanted and problem is none {
    match try_growth(survey.map, given.build, speeds, growth + 1) {
      :passed(next) => growth = min(growth + 1 + survey.stride(next, speeds), wanted)
      :blocked(message) => problem = message
    }
  }

  :passed(grown) = try_growth(survey.map, given.build, speeds, growth)
    else panic("a build passes all through its stride")
  Reach { growth, grown, problem }
}

// How far a section can grow alone, and the first problem that one byte more would cause.
pub data Figure { section: Section, growth: i128, problem: Text }

// The build passes with that growth, and has that problem with one byte more.
spec fn Figure.is_true_of(self, map: MemoryMap, build: Build) -> Bool {
  0 <= @growth < address_space and any index, section in build.sections {
    speeds = find_speeds(build.sections, index, map)
    section == @section
      and try_growth(map, build, speeds, @growth) is :passed(_)
      and try_growth(map, build, speeds, @growth + 1) == :blocked(@problem)
  }
}

// Load images have no figures of their own.
fn find_figures(survey: Survey, given: Comparison) -> List<Figure> {
  claim result.map(figure => figure.section)
    == given.build.sections.filter(section => section.runs_at is none)
  claim every figure in result { figure.is_true_of(survey.map, given.build) }

  var figures = List<Figure>()
  for index, section in given.build.sections {
    if section.runs_at is not none { continue }
    speeds = find_speeds(given.build.sections, index, survey.map)
    reach = find_reach(survey, given, speeds, address_space)
    problem = reach.problem else panic("no section can grow by the whole address space")
    figures.push(Figure { section, growth: reach.growth, problem })
  }

  figures
}

// A request for the section at `index`.
data Wish { index: Size, size: i128 } where size >= 0

// How much of a wish can be met. It's accepted if that's all of it.
data Grant { wish: Wish, speeds: List<Speed>, possible: i128 }

spec fn Grant.rise_of(self, index: Int) -> (Int, Int) {
  speed = @speeds.get(index) else return (0, 0)
  if @possible < @wish.size { (0, 0) } else { (@wish.size * speed.start, @wish.size * speed.end) }
}

// All the wishes that were accepted are grown in full, at once.
spec fn has_accepted(after: Build, before: Build, grants: [Grant]) -> Bool {
  after.sections.size == before.sections.size and every index, section in after.sections {
    given = before.sections[index]
    section.name == given.name
      and section.start == given.start + grants.sum(grant => grant.rise_of(index).0)
      and section.end == given.end + grants.sum(grant => grant.rise_of(index).1)
  }
}

// Beside the wishes accepted before it, the build passes with what's possible of this one. If that
// isn't all, it fails with one byte more.
spec fn Grant.is_true_of(self, map: MemoryMap, given: Build, earlier: [Grant]) -> Bool {
  0 <= @possible <= @wish.size and any build: Build {
    has_accepted(build, given, earlier)
      and try_growth(map, build, @speeds, @possible) is :passed(_)
      and if @possible < @wish.size {
        try_growth(map, build, @speeds, @possible + 1) is :blocked(_)
      }
  }
}

// Takes each wish with those that were accepted before it grown in full.
fn grant_in_order(survey: Survey, given: Comparison, wishes: [Wish]) -> List<Grant> {
  claim result.size == wishes.size and every at, grant in result {
    grant.wish == wishes[at]
      and grant.speeds == find_speeds(given.build.sections, grant.wish.index, survey.map)
      and grant.is_true_of(survey.map, given.build, result[..at])
  }

  claim if compare(survey.map, given.build).problems.is_empty() {
    any build: Build {
      has_accepted(build, given.build, result) and compare(survey.map, build).problems.is_empty()
    }
  }

  var grants = List<Grant>(), grown = copy given
  for wish in wishes {
    invariant has_accepted(grown.build, given.build, grants)
    invariant grown.build == given.build or compare(survey.map, grown.build).problems.is_empty()

    // What follows what is settled on the list as given.
    speeds = find_speeds(given.build.sections, wish.index, survey.map)
    reach = find_reach(survey, grown, speeds, wish.size)
    grants.push(Grant { wish, speeds, possible: reach.growth })
    if reach.growth == wish.size { grown = reach.grown }
  }

  grants
}

// A request that can't be met. The name is as the list spells it.
pub data Shortfall { name: Text, asked: i128, possible: i128 }

fn shortfalls_in(grants: [Grant], build: Build) -> List<Shortfall> {
  claim result.is_empty() == every grant in grants { grant.possible >= grant.wish.size }

  grants.filter(grant => grant.possible < grant.wish.size).map(grant => Shortfall {
    name: build.sections[grant.wish.index].name,
    asked: grant.wish.size,
    possible: grant.possible,
  })
}

// `is_withheld` says that something was asked, but the diagram or the build has a problem.
pub data Room {
  figures: List<Figure> = [],
  shortfalls: List<Shortfall> = [],
  is_withheld: Bool = false,
}

pub fn find_room(
  map: MemoryMap,
  given: Comparison,
  wants_figures: Bool,
  requests: [Request],
) -> Room {
  spec is_asked = wants_figures or not requests.is_empty()
  spec has_passed = map.contradictions.is_empty() and given.problems.is_empty()
  claim if succeeds { result.is_withheld == (is_asked and not has_passed) }
  claim if succeeds {
    rows = given.build.sections.filter(section => section.runs_at is none)
    result.figures.map(figure => figure.section)
        == (if wants_figures and has_passed { rows } else { [] })
      and every figure in result.figures { figure.is_true_of(map, given.build) }
  }

  claim if succeeds and is_asked and has_passed {
    any grant_in_order(surveyed, granted_on, asked) returned grants {
      identical(surveyed.map, map)
        and identical(granted_on, given)
        and asked.map(wish => wish.size) == requests.map(request => request.size)
        and result.shortfalls == shortfalls_in(grants, given.build)
    }
  }

  if not wants_figures and requests.is_empty() { return Room {} }
  wishes = requests.map(request => Wish {
    index: request.find_in(given.build.sections),
    size: request.size,
  })

  if not map.contradictions.is_empty() or not given.problems.is_empty() {
    return Room { is_withheld: true }
  }

  survey = Survey(map)
  Room {
    figures: if wants_figures { find_figures(survey, given) } else { [] },
    shortfalls: shortfalls_in(grant_in_order(survey, given, wishes), given.build),
  }
}
