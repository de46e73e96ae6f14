// How long produce lasts, given its neighbors, the mist and the heat of the shop.
import json { Json }
import ./layout { Spot }
import ./produce { Produce }

// The hours from when a piece goes on the stand until it has to be thrown out, up to a year.
pub type Life = Int where 1 <= it <= 365 * 24

pub table Climate | label: Str  | life_percent: Size {
  cool            | "Cool"      | 150
  warm            | "Warm"      | 100
  heatwave        | "Heat wave" | 60
}

Climate is Json

// A produce's usual life already allows for its own gas.
pub fn ripens(source: Produce, target: Produce) -> Bool {
  source != target and match target.aged_by {
    :nothing => false
    :strong_gas => source.gas == :strong
    :any_gas => source.gas != :no_gas
  }
}

pub fn ripening_neighbors(target: Spot, spots: [Spot]) -> List<Spot> {
  spots.filter(
    spot => spot.touches(target) and ripens(spot.section.produce, target.section.produce)
  )
}

pub fn is_ripened(target: Spot, spots: [Spot]) -> Bool {
  claim result == any spot in spots {
    spot.touches(target) and ripens(spot.section.produce, target.section.produce)
  }

  not ripening_neighbors(target, spots).is_empty()
}

// Mist adds half to the life of thirsty produce, and ripening neighbors take a third off.
pub fn shelf_life(
  produce: Produce,
  climate: Climate,
  is_wet: Bool = false,
  gets_gas: Bool = false,
) -> Life {
  var hours = produce.habits().life * climate.life_percent / 100
  if is_wet and produce.water == :thirsty { hours = hours * 3 / 2 }
  if gets_gas { hours = hours * 2 / 3 }
  hours
}
