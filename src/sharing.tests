// Helpers for the tests of which lamps share which dimmers.
import ./packing { Problem }
import ./patch { Load, Patch, share_out }
import ./units { Watts }

// The patch of a rig that isn't held.
pub fn shared_out(loads: [Load], ratings: [Watts]) -> Patch {
  share_out(loads, ratings, Problem.new(loads, ratings).proposals())
}

// Each lamp's dimmer, in the plot's order.
pub fn dimmers_of(patch: Patch) -> List<Size?> { patch.plugs.map(plug => plug.dimmer) }
