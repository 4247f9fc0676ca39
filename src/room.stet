// Works out how far a build's sections can grow.
import ./amounts { address_space }
import ./comparison { Comparison, compare }
import ./growth { Speed, find_speeds, grow, is_grown }
import ./memory_map { MemoryMap }
import ./requests { Request }
import ./sections { Build, Section, out_of_addresses }
import ./stride { Survey }

// `blocked` has the first problem.
type Trial = passed(Comparison) | blocked(Text)

fn try_growth(map: MemoryMap, build: Build, speeds: [Speed], growth: i128) -> Trial {
  claim if result is :passed(found) {
    is_grown(found.build.sections, build.sections, speeds, growth)
      and compare(map, found.build).problems.is_empty()
  }

  claim if result is :blocked(message) {
    grow(build, speeds, growth) failed _ or any grow(from, at, amount) returned grown {
      from == build
        and at == speeds
        and amount == growth
        and compare(map, grown).problems.first()?.message == message
    }
  }

  grown = grow(build, speeds, growth) catch e { return :blocked(out_of_addresses(e.name)) }
  found = compare(map, grown)
  if found.problems.first() is some(problem) { :blocked(problem.message) } else { :passed(found) }
}

// `grown` is the build with that growth. `problem` is the first that one byte more would cause,
// unless no more was wanted.
data Reach { growth: i128, grown: Comparison, problem: Text? }

// Grows a build that has passed, by up to `wanted` bytes, until the next would make it fail.
fn find_reach(survey: Survey, given: Comparison, speeds: [Speed], wanted: i128) -> Reach {
  require wanted >= 0
  claim 0 <= result.growth <= wanted and (result.problem is none) == (result.growth == wanted)
  claim try_growth(survey.map, given.build, speeds, result.growth) == :passed(result.grown)
  claim if result.problem is some(problem) {
    try_growth(survey.map, given.build, speeds, result.growth + 1) == :blocked(problem)
  }

  var growth = min(survey.stride(given, speeds), wanted), problem: Text? = none
  while growth < wanted and problem is none {
    match try_growth(survey.map, given.build, speeds, growth + 1) {
      :passed(next) => growth = min(growth + 1 + survey.stride(next, speeds), wanted)
      :blocked(message) => problem = message
    }
  }

  :passed(grown) = try_growth(survey.map, given.build, speeds, growth)
    else panic("a build passes all through its stride")
  Reach { growth, grown, problem }
}

// How far a section can grow alone, and the first problem that one byte more would cause.
pub data Figure { section: Section, growth: i128, problem: Text }

// The build passes with that growth, and has that problem with one byte more.
spec fn Figure.is_true_of(self, map: MemoryMap, build: Build) -> Bool {
  0 <= @growth < address_space and any index, section in build.sections {
    speeds = find_speeds(build.sections, index, map)
    section == @section
      and try_growth(map, build, speeds, @growth) is :passed(_)
      and try_growth(map, build, speeds, @growth + 1) == :blocked(@problem)
  }
}

// Load images have no figures of their own.
fn find_figures(survey: Survey, given: Comparison) -> List<Figure> {
  claim result.map(figure => figure.section)
    == given.build.sections.filter(section => section.runs_at is none)
  claim every figure in result { figure.is_true_of(survey.map, given.build) }

  var figures = List<Figure>()
  for index, section in given.build.sections {
    if section.runs_at is not none { continue }
    speeds = find_speeds(given.build.sections, index, survey.map)
    reach = find_reach(survey, given, speeds, address_space)
    problem = reach.problem else panic("no section can grow by the whole address space")
    figures.push(Figure { section, growth: reach.growth, problem })
  }

  figures
}

// A request for the section at `index`.
data Wish { index: Size, size: i128 } where size >= 0

// A request that can't be met. The name is as the list spells it.
pub data Shortfall { name: Text, asked: i128, possible: i128 }

// Takes each wish with those that were accepted before it grown in full.
fn find_shortfalls(survey: Survey, given: Comparison, wishes: [Wish]) -> List<Shortfall> {
  var shortfalls = List<Shortfall>(), grown = copy given
  for wish in wishes {
    // What follows what is settled on the list as given.
    speeds = find_speeds(given.build.sections, wish.index, survey.map)
    reach = find_reach(survey, grown, speeds, wish.size)
    if reach.growth == wish.size {
      grown = reach.grown
    } else {
      name = given.build.sections[wish.index].name
      shortfalls.push(Shortfall { name, asked: wish.size, possible: reach.growth })
    }
  }

  shortfalls
}

// `is_withheld` says that something was asked, but the diagram or the build has a problem.
pub data Room {
  figures: List<Figure> = [],
  shortfalls: List<Shortfall> = [],
  is_withheld: Bool = false,
}

pub fn find_room(
  map: MemoryMap,
  given: Comparison,
  wants_figures: Bool,
  requests: [Request],
) -> Room {
  if not wants_figures and requests.is_empty() { return Room {} }
  wishes = requests.map(request => Wish {
    index: request.find_in(given.build.sections),
    size: request.size,
  })

  if not map.contradictions.is_empty() or not given.problems.is_empty() {
    return Room { is_withheld: true }
  }

  survey = Survey(map)
  Room {
    figures: if wants_figures { find_figures(survey, given) } else { [] },
    shortfalls: find_shortfalls(survey, given, wishes),
  }
}
