// Which nozzles may open. There's one over each crate that asks for mist.
import ./furniture { Stand, Tilt }
import ./layout { Spot }
import ./section { Section }

// Spray drifts this far past each side of its crate.
pub const drift_cm = 15

// From this tilt on, water runs down every lower row, and not just the next one.
pub const runoff_tilt = 20

pub fn reaches(nozzle: Spot, target: Spot, tilt: Tilt) -> Bool {
  // However the spray is modeled, it wets its own crate and any that touches it, and never two rows
  // behind.
  claim if target == nozzle or target.touches(nozzle) { result }
  claim if target.row() >= nozzle.row() + 2 { not result }

  rows_down = nozzle.row() - target.row()
  is_downhill = rows_down >= 0 and (rows_down <= 1 or tilt >= runoff_tilt)

  // No crate's wall is trusted to shelter it, however deep it is.
  is_just_behind = rows_down == -1

  (is_downhill or is_just_behind)
    and target.left < nozzle.right() + drift_cm
    and nozzle.left - drift_cm < target.right()
}

// The crates that have to stay dry, and that this nozzle would wet.
pub fn dry_in_reach(nozzle: Spot, spots: [Spot], tilt: Tilt) -> List<Spot> {
  spots.filter(spot => spot.section.stays_dry() and reaches(nozzle, spot, tilt))
}

pub fn is_open(nozzle: Spot, spots: [Spot], stand: Stand, tilt: Tilt) -> Bool {
  spec is_harmless = every spot in spots {
    not (spot.section.stays_dry() and reaches(nozzle, spot, tilt))
  }

  claim result == (stand.has_water and nozzle.section.wants_mist and is_harmless)

  stand.has_water and nozzle.section.wants_mist and dry_in_reach(nozzle, spots, tilt).is_empty()
}

pub type ShutReason = no_water | kept_dry | dry_neighbor

// Why a nozzle that's asked for doesn't open. Of several reasons, this is the first.
pub fn why_shut(section: Section, stand: Stand) -> ShutReason {
  if not stand.has_water { return :no_water }
  if section.stays_dry() { :kept_dry } else { :dry_neighbor }
}

// A crate may be wetted by a neighbor's nozzle as well as by its own.
pub fn is_wet(target: Spot, spots: [Spot], stand: Stand, tilt: Tilt) -> Bool {
  claim result == any nozzle in spots {
    is_open(nozzle, spots, stand, tilt) and reaches(nozzle, target, tilt)
  }

  claim if spots.has(target) and target.section.stays_dry() { not result }

  spots.any(nozzle => reaches(nozzle, target, tilt) and is_open(nozzle, spots, stand, tilt))
}

// The crates whose open nozzles wet this one.
pub fn wetted_by(target: Spot, spots: [Spot], stand: Stand, tilt: Tilt) -> List<Spot> {
  claim result.is_empty() == not is_wet(target, spots, stand, tilt)

  spots.filter(nozzle => reaches(nozzle, target, tilt) and is_open(nozzle, spots, stand, tilt))
}
