// What a bus promises its depot. Both are given the same terms.
import ./point { Meters }

pub type Interval = u32 where it >= 1

pub data Terms {
  // How far the depot's position may be from the bus's.
  tolerance: Meters = 30,
  // The longest that a working bus stays silent.
  heartbeat_seconds: Interval = 60,
  // How late a heartbeat may be before it's overdue. It allows for the radio's delay, and for the
  // gap between two of the bus's positions.
  grace_seconds: u32 = 10,
  // How much earlier a stop is shown as due, so that riders don't miss the bus.
  margin_seconds: u16 = 0,
}

internal fn Terms.longest_silence(self) -> Int { Int(@heartbeat_seconds) + @grace_seconds }

internal spec fn Terms.without_margin(self) -> Terms { Terms { ..self, margin_seconds: 0 } }
