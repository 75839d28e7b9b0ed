// One marcher's way through one move. Beat 0 is the moment before the move's first step.
import ./field { Point }
import ./show { Count, ToFive }

pub type Beat = Int where 0 <= it <= 65_535

// A turn at a point off the straight path, which the marcher reaches on the given beat.
pub data Bend { at: Point, beat: Beat }

// A place where someone in a maneuver has to be on the given beat.
pub data Checkpoint { at: Point, beat: Count }

pub type Role = slide | rotate | lead | follow(ahead: Size)

// One marcher's share of a maneuver. They march straight legs from one checkpoint to the next.
pub data Course { role: Role, checkpoints: List<Checkpoint> }
  where checkpoints.size > 0,
    every i in 1..checkpoints.size {
      checkpoints[i - 1].beat < checkpoints[i].beat and checkpoints[i - 1].at != checkpoints[i].at
    }

// The marcher marks time for `delay` beats, and then marches until the move's last beat. Someone in
// a maneuver has a course instead, and is never delayed or bent.
pub data Route {
  from: Point,
  to: Point,
  beats: Count,
  delay: Beat = 0,
  bend: Bend? = none,
  course: Course? = none,
}
  where delay < beats,
    if bend is some(turn) { delay < turn.beat < beats and turn.at != to } else { true },
    if course is some(fixed) {
      delay == 0 and bend is none and fixed.end() == Checkpoint { at: to, beat: beats }
    } else {
      true
    }

pub fn Course.end(self) -> Checkpoint { @checkpoints[@checkpoints.size - 1] }

// A stretch in one direction with one stride, from just after beat `start` to beat `end`.
pub data Leg { from: Point, to: Point, start: Beat, end: Beat } where start < end

pub fn Route.legs(self) -> List<Leg> {
  // The legs join up, from the old spot on beat 0 to the new one on the final beat.
  claim result.size > 0 and result[0].from == @from and result[0].start == 0
  claim result[result.size - 1].to == @to and result[result.size - 1].end == @beats
  claim every i in 1..result.size {
    result[i].from == result[i - 1].to and result[i].start == result[i - 1].end
  }

  if @course is some(course) {
    return List.filled_by(course.checkpoints.size, i => course.leg(@from, i))
  }

  var legs = List<Leg>()
  if @delay > 0 {
    legs.push(Leg { from: @from, to: @from, start: 0, end: @delay })
  }

  if @bend is some(bend) {
    legs.push(Leg { from: @from, to: bend.at, start: @delay, end: bend.beat })
    legs.push(Leg { from: bend.at, to: @to, start: bend.beat, end: @beats })
  } else {
    legs.push(Leg { from: @from, to: @to, start: @delay, end: @beats })
  }

  legs
}

// The leg that ends at checkpoint `i`.
fn Course.leg(self, start: Point, i: Int) -> Leg {
  require 0 <= i < @checkpoints.size

  next = @checkpoints[i]
  if i == 0 {
    return Leg { from: start, to: next.at, start: 0, end: next.beat }
  }

  last = @checkpoints[i - 1]
  Leg { from: last.at, to: next.at, start: last.beat, end: next.beat }
}

// Which checkpoint is the first on or after this beat.
fn Course.next(self, beat: Beat) -> Int { @checkpoints.partition_point(each => each.beat < beat) }

// Someone who ends where they began may still have gone round.
pub fn Route.stays_put(self) -> Bool { @legs().all(leg => leg.from == leg.to) }

pub fn Route.at(self, beat: Beat) -> Point {
  require beat <= @beats

  claim if beat == 0 { result == @from }
  claim if beat == @beats { result == @to }

  claim never panics

  // Nobody arrives early and waits.
  claim if beat == @beats - 1 and @from != @to { result != @to }

  if @course is some(course) {
    leg = course.leg(@from, course.next(beat))
    return between(leg.from, leg.to, beat - leg.start, leg.end - leg.start)
  }

  if beat <= @delay { return @from }
  bend = @bend else return between(@from, @to, beat - @delay, @beats - @delay)
  if beat <= bend.beat {
    return between(@from, bend.at, beat - @delay, bend.beat - @delay)
  }

  between(bend.at, @to, beat - bend.beat, @beats - bend.beat)
}

fn between(from: Point, to: Point, done: Beat, beats: Count) -> Point {
  require done <= beats

  claim never panics
  claim ((result.x - from.x) * beats - (to.x - from.x) * done).abs() < beats
  claim ((result.y - from.y) * beats - (to.y - from.y) * done).abs() < beats

  Point { x: from.x + (to.x - from.x) * done / beats, y: from.y + (to.y - from.y) * done / beats }
}

// Whether `place` is where even strides along the leg lead by that beat, to within a hundredth of a
// step along each axis.
pub spec fn is_paced(leg: Leg, beat: Int, place: Point) -> Bool {
  beats = leg.end - leg.start
  done = beat - leg.start
  ((place.x - leg.from.x) * beats - (leg.to.x - leg.from.x) * done).abs() < beats
    and ((place.y - leg.from.y) * beats - (leg.to.y - leg.from.y) * done).abs() < beats
}

// Cards are written from the legs, while collisions and the animation are worked out from `at`.
pub proof fn legs_follow_the_track(route: Route, leg: Leg, beat: Beat) {
  require route.legs().has(leg), leg.start <= beat <= leg.end
  claim beat <= route.beats and is_paced(leg, beat, route.at(beat))

  if route.course is some(course) {
    spec i = route.legs().find(leg) else never
    course_keeps_to_leg(route, course, i, beat)
    return
  }

  prove if beat == leg.start { route.at(beat) == leg.from }
}

// The positions that are checked for collisions and animated pass through every checkpoint on time.
pub proof fn checkpoints_are_kept(route: Route, checkpoint: Checkpoint) {
  require route.course is some(course) and course.checkpoints.has(checkpoint)
  claim checkpoint.beat <= route.beats and route.at(checkpoint.beat) == checkpoint.at

  spec course = route.course else never
  course_keeps_to_leg(
    route,
    course,
    course.checkpoints.find(checkpoint) else never,
    checkpoint.beat,
  )
}

// Finding a beat's leg by a binary search gives the right one.
proof fn course_keeps_to_leg(route: Route, course: Course, i: Int, beat: Beat) {
  require route.course == course, 0 <= i < course.checkpoints.size

  spec leg = course.leg(route.from, i)

  require leg.start <= beat <= leg.end

  claim beat <= route.beats
    and route.at(beat) == between(leg.from, leg.to, beat - leg.start, leg.end - leg.start)

  spec found = course.next(beat)
  checkpoints_are_in_order(course, i, course.checkpoints.size - 1)
  checkpoints_are_in_order(course, i, found - 1)

  // On the leg's first beat, it finds the leg before, which ends at the same place.
  prove found == if i > 0 and beat == leg.start { i - 1 } else { i }
}

proof fn checkpoints_are_in_order(course: Course, i: Int, j: Int) {
  claim if 0 <= i < j < course.checkpoints.size {
    course.checkpoints[i].beat < course.checkpoints[j].beat
  }

  decreases max(j, 0)

  if 0 <= i < j { checkpoints_are_in_order(course, i, j - 1) }
}

pub spec fn track_of(route: Route) -> [Point] {
  claim result.size == route.beats + 1
  claim every beat in 0..=route.beats { result[beat] == route.at(beat) }

  range_list(0, route.beats + 1)
    .map(beat => if 0 <= beat <= route.beats { route.at(beat) } else { route.to })
}

// Where the marcher is on each beat.
pub fn Route.track(self) -> List<Point> {
  claim result == track_of(self)
  claim result.size == @beats + 1
  claim every beat in 0..=@beats { result[beat] == @at(beat) }

  List.filled_by(@beats + 1, beat => @at(beat))
}

// The distance that would be covered if each beat of this leg took the marcher five yards. It's
// multiplied by ten, since strides are in tenths.
fn Leg.scale(self) -> Int { 10 * field.five_yards * (@end - @start) }

// Whether `tenths` tenths of this leg's strides would carry someone past five yards, which is 800
// hundredths of a step. A stride is the leg's length over its beats, and both sides are squared.
// This shares no helper or constant with the code that it judges.
pub spec fn passes_five_yards(leg: Leg, tenths: Int) -> Bool {
  across = leg.to.x - leg.from.x
  back = leg.to.y - leg.from.y
  beats = leg.end - leg.start
  (across * across + back * back) * tenths * tenths > 800 * 800 * (10 * beats) * (10 * beats)
}

pub fn Leg.is_overlong(self, limit: ToFive) -> Bool {
  claim result == passes_five_yards(self, limit)
  claim never panics

  @from.squared_distance(@to) * limit * limit > @scale() * @scale()
}

pub fn Route.has_overlong_leg(self, limit: ToFive) -> Bool {
  claim result == any leg in @legs() { passes_five_yards(leg, limit) }

  @legs().any(leg => leg.is_overlong(limit))
}

// The number of strides in five yards, in tenths, or none for marking time. It's rounded down, so
// that an overlong stride never reads as if it were at the limit.
pub fn Leg.to_five(self) -> Int? {
  claim (result is none) == (@from == @to)

  // That many strides fit in five yards, and a tenth of a stride more wouldn't.
  claim if result is some(tenths) {
    tenths >= 0 and not passes_five_yards(self, tenths) and passes_five_yards(self, tenths + 1)
  }

  claim never panics

  if @from == @to { return none }
  (@scale() * @scale() / @from.squared_distance(@to)).isqrt()
}

// Nobody is given a stride that reads as beyond the limit without a warning, or the other way
// round.
pub proof fn warning_matches_stride(leg: Leg, limit: ToFive) {
  claim leg.is_overlong(limit) == (leg.to_five() is some(tenths) and tenths < limit)

  if leg.to_five() is some(tenths) { more_strides_go_further(leg, limit, tenths) }
}

proof fn more_strides_go_further(leg: Leg, few: Int, many: Int) {
  claim if 0 <= few <= many and passes_five_yards(leg, few) { passes_five_yards(leg, many) }

  spec across = leg.to.x - leg.from.x
  spec back = leg.to.y - leg.from.y
  if 0 <= few <= many { squares_keep_order(across * across + back * back, few, many) }
}

proof fn squares_keep_order(factor: Int, small: Int, large: Int) {
  require factor >= 0, 0 <= small <= large
  claim factor * small * small <= factor * large * large
}

// Such as "6.4 to 5".
pub fn Leg.stride(self) -> Text {
  if @to_five() is some(tenths) { stride_text(tenths) } else { "mark time" }
}

pub fn stride_text(tenths: Int) -> Text { "{F64(tenths) / 10.0} to 5" }

// Such as "5-8", counting a move's first step as beat 1.
pub fn beat_range(first: Int, last: Int) -> Text {
  if first == last { "{first}" } else { "{first}-{last}" }
}
