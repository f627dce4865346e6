// Gathers all that there is to say about a drawing.
import ./drawing { Drawing }
import ./ramps { Unmatched }

pub data Survey { unmatched_ramps: List<Unmatched> }

pub fn of(plan: Drawing) -> Survey { Survey { unmatched_ramps: ramps.pair_up(plan).unmatched } }

pub fn Survey.is_all_clear(self) -> Bool { @unmatched_ramps.is_empty() }
