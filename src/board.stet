// One board: a pair, routed over a piece of cloth. Walking it gives the pair's skew.
import vectors { Vec2 }
import extra/space
import ./laminate { Dk, Laminate, Mixture }
import ./route { Place, Segment, Span, places, places_in, places_start }
import ./stripline { Stripline }
import ./totals { LegTiming, Stride, Timing, Totals }
import ./units { Degrees, Femtoseconds, Length, Nanometers }
import ./weave { Share, Weave }

// `angle` is in degrees, counterclockwise from the warp to the route's x axis.
pub data Board {
  weave: Weave,
  laminate: Laminate,
  line: Stripline,
  route: List<Segment>,
  angle: F64,
  step: Length,
}

// Returns the same design at this angle, on this seed's cloth.
pub fn Board.laid_at(self, angle: Degrees, seed: u64) -> Board {
  // This is the float that a single run reads from the angle's text.
  degrees = F64.from_decimal(angle.units, -6)
  Board { ..self, weave: Weave(@weave.cloth, seed), angle: degrees }
}

// A coarse step can keep landing on the same part of the weave, so its skew may be far off.
pub fn Board.has_coarse_step(self) -> Bool { 10 * @step.units > @weave.cloth.pitch.units }

// `side` is 1 on the left, as the signal travels, and -1 on the right.
pub table Leg | label: Str     | side: F64 {
  p           | "P, left leg"  | 1.0
  n           | "N, right leg" | -1.0
}

// A segment in the cloth's axes, in nanometers. `left` leads from the centerline to the P leg.
pub data Track { start: Vec2<F64>, direction: Vec2<F64>, left: Vec2<F64> }

pub fn Board.track(self, segment: Segment) -> Track {
  rotation = space.direction_from_degrees(@angle.floor_mod(360.0))
  start = segment.from.position()
  heading = (segment.to.position() - start).normalize() else panic("a segment has two ends")
  direction = heading.rotate(rotation)
  left = direction.perpendicular() * @line.leg_offset()
  Track { start: start.rotate(rotation), direction, left }
}

// Returns where a leg is, at this distance along the segment.
pub fn Track.position(self, leg: Leg, distance: F64) -> Vec2<F64> {
  @start + @direction * distance + @left * leg.side
}

// What one leg meets in one step.
pub data Reading { dk: Dk, ohms: F64, timing: LegTiming }

// `start` is measured from the start of the route, and `skew` is the skew up to the step's end.
pub data Step { start: Nanometers, length: Nanometers, p: Reading, n: Reading, skew: Femtoseconds }

// The cloth's share of glass under a leg, in the middle of a place. It's written apart from
// `mixture_at`, so that a slip there can't change the claims too.
spec fn Board.share_in(self, place: Place, leg: Leg) -> Share {
  middle = @track(place.segment).position(leg, F64(place.from + place.to) / 2.0)
  @weave.glass_share(middle, @line.width)
}

spec fn Board.dk_in(self, place: Place, leg: Leg) -> Dk {
  @laminate.mixture(@weave.cloth, @share_in(place, leg)).dk
}

// Says whether the laminate asks for more than all glass under either leg.
pub spec fn Board.loses_glass_in(self, place: Place) -> Bool {
  @laminate.asks_too_much(@weave.cloth, @share_in(place, :p))
    or @laminate.asks_too_much(@weave.cloth, @share_in(place, :n))
}

// Says whether a step has this place's length, each leg the delay per length that it meets there,
// and any loss of glass.
spec fn Board.is_timed_at(self, timing: Timing, place: Place) -> Bool {
  timing.length == place.length()
    and timing.p.slowness == stripline.slowness(@dk_in(place, :p))
    and timing.n.slowness == stripline.slowness(@dk_in(place, :n))
    and timing.loses_glass == @loses_glass_in(place)
}

spec fn Board.is_read_at(self, reading: Reading, place: Place, leg: Leg) -> Bool {
  reading.dk == @dk_in(place, leg)
    and reading.timing.slowness == stripline.slowness(reading.dk)
    and identical(reading.ohms, stripline.ohms(@line.vacuum_ohms(), reading.dk))
}

// Says whether a step is what the legs meet at the place with this index.
spec fn Board.is_step_at(self, step: Step, along: [Place], at: Int) -> Bool {
  place = along.get(at) else return false
  step.start == place.start()
    and step.length == place.length()
    and @is_read_at(step.p, place, :p)
    and @is_read_at(step.n, place, :n)
}

// Claims can't name a closure's calls, so a walk only calls `visit` from here.
fn report(step: Step, visit: fn(Step)) { visit(step) }

// Says whether this is the latest step's skew, or `initial` if no step has been reported.
spec fn is_latest_skew(skew: Int, initial: Int) -> Bool {
  if report.calls.size == 0 {
    skew == initial
  } else {
    last report(latest, _) returned _ and latest.skew == skew
  }
}

// Says whether a step has the delays that were just added up, and moves the skew by their
// difference.
spec fn carries_on(step: Step, initial_skew: Int) -> Bool {
  (last Totals.add returned added and step.p.timing == added.p and step.n.timing == added.n)
    and is_latest_skew(step.skew - (step.p.timing.delay - step.n.timing.delay), initial_skew)
}

// Walks both legs, and passes each step to `visit` in order.
pub fn Board.walk(self, visit: fn(Step)) -> Totals {
  // A walk of any length takes the same memory.
  claim never allocates

  // No part of the route is left out or counted twice.
  claim result.length == @route.sum(segment => segment.length)

  // The totals have one step for each place, in order.
  claim result.steps.size == places(@route, @step).size
  claim every at, place in places(@route, @step) { @is_timed_at(result.steps[at], place) }

  // They say that glass was left out just if it was, at some place.
  claim result.loses_glass == any place in places(@route, @step) { @loses_glass_in(place) }

  // One step is reported for each place, in order, with what each leg meets there.
  claim report.calls.size == places(@route, @step).size
  claim before report(step, _) { @is_step_at(step, places(@route, @step), report.calls.size) }

  // No constant that's reported is outside the glass's and the resin's.
  claim before report(step, _) {
    every dk in [step.p.dk, step.n.dk] {
      min(@laminate.glass, @laminate.resin) <= dk <= max(@laminate.glass, @laminate.resin)
    }
  }

  // The reported skew starts at 0, grows by each step's difference, and ends at the total.
  claim before report(step, _) { carries_on(step, 0) }
  claim is_latest_skew(result.skew, 0)

  var totals = Totals()
  for done, segment in @route {
    invariant totals.length == @route[..done].sum(each => each.length)
    invariant report.calls.size == totals.step_count and is_latest_skew(totals.skew, 0)
    invariant totals.steps.size == places(@route[..done], @step).size
    invariant every at, place in places(@route[..done], @step) {
      @is_timed_at(totals.steps[at], place)
    }

    proof places_start(@route, @step, done + 1)
    @walk_segment(segment, edit totals, visit)
  }

  totals
}

// Walks both legs, for their totals alone.
pub fn Board.totals(self) -> Totals {
  @walk(_ => {})
}

fn Board.walk_segment(self, segment: Segment, edit totals: Totals, visit: fn(Step)) {
  spec along = places_in(segment, (old totals).length, @step)
  claim totals.length == old totals.length + segment.length
  claim totals.step_count == old totals.step_count + segment.step_count(@step)
  claim totals.steps[..old totals.step_count] == old totals.steps
  claim every at, place in along {
    @is_timed_at(totals.steps[old totals.step_count + at], place)
  }

  claim report.calls.size == along.size and is_latest_skew(totals.skew, old totals.skew)
  claim before report(step, _) { @is_step_at(step, along, report.calls.size) }
  claim before report(step, _) { carries_on(step, old totals.skew) }

  track = @track(segment)
  vacuum_ohms = @line.vacuum_ohms()
  for index in 0..segment.step_count(@step) {
    invariant totals.length == old totals.length + min(index * @step.units, segment.length)
    invariant totals.step_count == old totals.step_count + index
    invariant totals.steps[..old totals.step_count] == old totals.steps
    invariant every at in 0..index {
      @is_timed_at(totals.steps[old totals.step_count + at], along[at])
    }

    invariant report.calls.size == index and is_latest_skew(totals.skew, old totals.skew)

    span = segment.span(@step, index)
    p = @mixture_at(track, :p, span)
    n = @mixture_at(track, :n, span)
    start = totals.length
    timing = totals.add(Stride(span.length, p, n))

    // This is the new part of the invariant. Saying so keeps its proof quick.
    prove @is_timed_at(timing, along[index])

    step = Step {
      start,
      length: span.length,
      p: Reading { dk: p.dk, ohms: stripline.ohms(vacuum_ohms, p.dk), timing: timing.p },
      n: Reading { dk: n.dk, ohms: stripline.ohms(vacuum_ohms, n.dk), timing: timing.n },
      skew: totals.skew,
    }

    report(step, visit)
  }
}

// Returns what lies under a leg, in the middle of a step.
fn Board.mixture_at(self, track: Track, leg: Leg, span: Span) -> Mixture {
  claim min(@laminate.glass, @laminate.resin) <= result.dk <= max(@laminate.glass, @laminate.resin)

  middle = track.position(leg, F64(2 * span.start + span.length) / 2.0)
  @laminate.mixture(@weave.cloth, @weave.glass_share(middle, @line.width))
}

// With the cloth's own mean, a leg meets the mixture that it would with no overall constant.
pub proof fn own_mean_changes_nothing(board: Board, track: Track, leg: Leg, span: Span) {
  require board.laminate.has_own_mean(board.weave.cloth)

  plain = Board { ..board, laminate: Laminate { ..board.laminate, overall: none } }
  claim if board.mixture_at(track, leg, span) returns scaled {
    if plain.mixture_at(track, leg, span) returns unscaled { scaled == unscaled }
  }
}
