part of scene

pub proof fn meeting_is_mutual(a: Step, b: Step) { claim never_meet(a, b) == never_meet(b, a) }

pub proof fn unseen_never_meets(a: Step, b: Step) {
  claim if not (a.shows() and b.shows()) { never_meet(a, b) }
}

pub proof fn start_in_one_place(a: Step, b: Step) {
  claim if a.box == b.box and a.from == b.from and a.from.opacity > 0 and a.box.has_area() {
    not never_meet(a, b)
  }

  prove if a.box == b.box and a.from == b.from and a.box.has_area() { overlap_at(a, b, 0, 1) }
}

// Two letters stand still, and the first is to the left of the second, or above it.
pub proof fn still_and_apart(a: Step, b: Step) {
  require a.from == a.to, b.from == b.to
  require a.from.at.x + a.box.right <= b.from.at.x + b.box.left
    or a.from.at.y + a.box.bottom <= b.from.at.y + b.box.top
  claim never_meet(a, b)
}

// Letters that don't meet on their way can stay where they end up.
pub proof fn stop_apart(a: Step, b: Step) {
  require never_meet(a, b)
  claim never_meet(Step { ..a, from: a.to }, Step { ..b, from: b.to })
}

spec fn holds(area: Rect, box: Rect, at: Point) -> Bool {
  area.left <= at.x + box.left
    and at.x + box.right <= area.right
    and area.top <= at.y + box.top
    and at.y + box.bottom <= area.bottom
}

spec fn Step.stays_in(self, area: Rect) -> Bool {
  holds(area, @box, @from.at) and holds(area, @box, @to.at)
}

spec fn Actor.stays_in(self, area: Rect, first: Int, last: Int) -> Bool {
  first >= 0 and last < @poses.size and every tick in first..last { @step(tick).stays_in(area) }
}

spec fn are_apart_during(a: Actor, b: Actor, first: Int, last: Int) -> Bool {
  first >= 0
    and last < min(a.poses.size, b.poses.size)
    and every tick in first..last { never_meet(a.step(tick), b.step(tick)) }
}

proof fn far_apart(a: Actor, b: Actor, a_area: Rect, b_area: Rect, first: Int, last: Int) {
  require a.stays_in(a_area, first, last),
    b.stays_in(b_area, first, last),
    a_area.is_apart_from(b_area)
  claim are_apart_during(a, b, first, last)
}
