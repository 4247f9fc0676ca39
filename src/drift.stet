// Works out how long the unknown borders can keep up with sections that rise at steady speeds.
import ./amounts { Amount, address_space }
import ./growth { Rate }
import ./leeway { highest_under, is_layout }
import ./solver { Fact }

// An end of a section or a known border, which rises by `rate` for each byte of growth.
pub data Edge { address: Amount, rate: Rate = 0 }

// The most growth with which this edge doesn't pass another.
pub fn Edge.growth_until(self, other: Edge) -> Amount {
  require @address <= other.address
  claim every growth in 0..result + 1 { @after(growth) <= other.after(growth) }
  claim result == address_space or @after(result + 1) > other.after(result + 1)

  if @rate <= other.rate { return address_space }
  (other.address - @address) / (@rate - other.rate)
}

pub data Pin { point: Size, edge: Edge }

// The facts have to hold, and each point has to stay between its floors and its ceilings.
pub data Demands { point_count: Size, facts: List<Fact>, floors: List<Pin>, ceilings: List<Pin> }

spec fn Edge.after(self, growth: Int) -> Int { @address + growth * @rate }

spec fn Demands.are_met(self, layout: [i128], growth: Int) -> Bool {
  is_layout(@point_count, @facts, layout)
    and (every pin in @floors {
      pin.point < layout.size and pin.edge.after(growth) <= layout[pin.point]
    })
    and every pin in @ceilings {
      pin.point < layout.size and layout[pin.point] <= pin.edge.after(growth)
    }
}

spec fn Demands.is_under_at(self, rate: Int, layout: [i128]) -> Bool {
  is_layout(@point_count, @facts, layout) and every pin in @ceilings {
    if pin.edge.rate <= rate {
      pin.point < layout.size and layout[pin.point] <= pin.edge.address
    }
  }
}

// The highest layout under the ceilings that rise by at most `rate`. It can rise at that rate.
fn Demands.highest_at(self, rate: Rate) -> List<i128> {
  claim @is_under_at(rate, result)
  claim every layout: [i128] {
    if @is_under_at(rate, layout) {
      every point in 0..@point_count { layout[point] <= result[point] }
    }
  }

  ceilings = @ceilings.filter(pin => pin.edge.rate <= rate)
  highest_under(@point_count, @facts, ceilings.map(pin => (pin.point, pin.edge.address)))
}

// Each point takes the lowest of its addresses in three layouts, which rise at the three rates.
proof fn lowest_meets_all(
  demands: Demands,
  still: [i128],
  slow: [i128],
  fast: [i128],
  growth: i128,
) {
  require growth >= 0
  require demands.is_under_at(0, still)
    and demands.is_under_at(1, slow)
    and demands.are_met(fast, 0)
  require every pin in demands.floors {
    pin.edge.after(growth) <= min(still[pin.point], slow[pin.point] + growth)
  }

  claim any layout: [i128] { demands.are_met(layout, growth) }

  spec lowest = range_list(0, demands.point_count)
    .map(point => i128(min(still[point], min(slow[point] + growth, fast[point] + 2 * growth))))
  prove demands.are_met(lowest, growth)
}

// The most growth with which some layout meets the demands. One has to meet them with no growth.
pub fn Demands.most_growth(self) -> Amount {
  claim every first: [i128] {
    every growth in 0..result + 1 {
      if @are_met(first, 0) {
        any layout: [i128] { @are_met(layout, growth) }
      }
    }
  }

  // No floor can catch up with a ceiling that rises at the top rate.
  (still, slow) = (@highest_at(0), @highest_at(1))
  var most: Amount = address_space
  for floor in @floors {
    most = min(most, floor.edge.growth_until(Edge { address: still[floor.point] }))
    most = min(most, floor.edge.growth_until(Edge { address: slow[floor.point], rate: 1 }))
  }

  prove every first: [i128] {
    if @are_met(first, 0) {
      every growth in 0..most + 1 {
        any layout: [i128] { @are_met(layout, growth) }
      }
    }
  } by {
    prove every growth in 0..most + 1 {
      any layout: [i128] { @are_met(layout, growth) }
    } by {
      lowest_meets_all(self, still, slow, first, growth)
    }
  }

  most
}
