// The roads that lead into the junctions, whose delays the simulator reports.

must not panic

import ./trial { Milliseconds, max_delay_seconds }

pub type Road =
  | main
  // A side road, with the longest average delay that it may be given, in whole seconds.
  | side(Int)

pub data Approach {
  road: Road,
  // This weights the approach's delay in the overall delay.
  vehicles_per_hour: Int,
}

// This is far more than any road carries, and keeps the weighted sums of delays in range.
pub const max_vehicles_per_hour = 1_000_000

// Why the approaches can't be used. A case's number is the approach's index.
pub type ApproachProblem = no_traffic | impossible_traffic(Int) | impossible_limit(Int)

ApproachProblem is Shown {
  fn text(self) -> Text {
    match self {
      :no_traffic => "no approach has any traffic"
      :impossible_traffic(at) =>
        "approaches[{at}] has to have from 0 to {max_vehicles_per_hour} vehicles an hour"
      :impossible_limit(at) =>
        "approaches[{at}] has to have a delay limit from 1 to {max_delay_seconds} seconds"
    }
  }
}

// The limits are written out, so that a slip in one of the code's constants breaks a proof.
pub spec fn are_usable(approaches: [Approach]) -> Bool {
  (any approach in approaches { approach.vehicles_per_hour > 0 }) and every approach in approaches {
    0 <= approach.vehicles_per_hour <= 1_000_000
      and if approach.road is :side(limit) { 1 <= limit <= 1_000_000 }
  }
}

pub fn check_approaches(approaches: [Approach]) fails ApproachProblem {
  claim succeeds == are_usable(approaches)

  for at, approach in approaches {
    if not 0 <= approach.vehicles_per_hour <= max_vehicles_per_hour { fail :impossible_traffic(at) }
    if approach.road is :side(limit) and not 1 <= limit <= max_delay_seconds {
      fail :impossible_limit(at)
    }
  }

  if approaches.all(approach => approach.vehicles_per_hour == 0) { fail :no_traffic }
}

// The delays on the first `count` approaches, each multiplied by its traffic.
pub spec fn weighted_delay(approaches: [Approach], delays: [Milliseconds], count: Int) -> Int {
  range_list(0, count).sum(at => {
    (approaches.get(at)?.vehicles_per_hour else 0) * (delays.get(at) else 0)
  })
}

pub fn total_traffic(approaches: [Approach]) -> i128 {
  proved require are_usable(approaches)
  claim result == approaches.sum(approach => approach.vehicles_per_hour)
  claim 1 <= result <= 1 << 80

  approaches.sum(approach => i128(approach.vehicles_per_hour))
}

// Returns the delay of the average vehicle in one run, in seconds.
pub fn overall_delay(approaches: [Approach], delays: [Milliseconds]) -> F64 {
  proved require are_usable(approaches) and delays.size == approaches.size

  F64(vehicle_delay(approaches, delays)) / F64(total_traffic(approaches)) / 1000.0
}

pub fn vehicle_delay(approaches: [Approach], delays: [Milliseconds]) -> i128 {
  proved require are_usable(approaches) and delays.size == approaches.size
  claim result == weighted_delay(approaches, delays, approaches.size)
  claim 0 <= result <= 1 << 98

  var total: i128 = 0
  for at, approach in approaches {
    invariant total == weighted_delay(approaches, delays, at) and 0 <= total <= at * (1 << 50)

    total += approach.vehicles_per_hour * delays[at]
  }

  total
}
