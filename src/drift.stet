// Works out how long the unknown borders can keep up with sections that rise at steady speeds.
import ./amounts { Amount, address_space }
import ./growth { Rate }
import ./leeway { highest_under }
import ./solver { Fact }

// An end of a section or a known border, which rises by `rate` for each byte of growth.
pub data Edge { address: Amount, rate: Rate = 0 }

// The most growth with which this edge doesn't pass another.
pub fn Edge.growth_until(self, other: Edge) -> Amount {
  require @address <= other.address

  if @rate <= other.rate { return address_space }
  (other.address - @address) / (@rate - other.rate)
}

pub data Pin { point: Size, edge: Edge }

// The facts have to hold, and each point has to stay between its floors and its ceilings.
pub data Demands { point_count: Size, facts: List<Fact>, floors: List<Pin>, ceilings: List<Pin> }

// The most growth with which some layout meets the demands. One has to meet them with no growth.
pub fn Demands.most_growth(self) -> Amount {
  var most = address_space

  // The ceilings that rise by at most `rate` hold each point to that rate, from its highest address
  // under them. Only a faster floor can catch up with that.
  for rate in 0..2 {
    slow = @ceilings.filter(pin => pin.edge.rate <= rate)
    highest = highest_under(@point_count, @facts, slow.map(pin => (pin.point, pin.edge.address)))
    for floor in @floors {
      most = min(most, floor.edge.growth_until(Edge { address: highest[floor.point], rate }))
    }
  }

  most
}
