// Lays the tree out in a circle, with its root in the middle and its tips round the rim.

pub data Joint { id: Text, parent_id: Text? }

// A branch's share of the circle, in degrees clockwise from the top. Orders are on `ring` 1, and a
// limb's line comes from `parent_angle` on the ring inside its own.
pub data Limb { ring: Int, start: F64, end: F64, parent_angle: F64 }

pub fn Limb.angle(self) -> F64 { (@start + @end) / 2.0 }

// Returns a limb for each joint, which has to come after its parent. Every tip gets the same share,
// and so does the gap between two orders.
pub fn limbs(joints: [Joint]) -> List<Limb> {
  tips = count_tips(joints)
  orders = joints.filter(it => it.parent_id is none)
  step = 360.0 / F64(max(1, orders.sum(it => (tips.get(it.id) else 1) + 1)))

  // `free` has the angle at which each branch's next child starts, with the root's under "".
  var placed = Map<Text, Limb>(), free = Map<Text, F64>()
  for joint in joints {
    parent_id = joint.parent_id else ""
    start = free.get(parent_id) else (step / 2.0)
    end = start + step * F64(tips.get(joint.id) else 1)
    free[parent_id] = if joint.parent_id is none { end + step } else { end }
    free[joint.id] = start
    parent = placed.get(parent_id) else Limb { ring: 0, start, end, parent_angle: 0.0 }
    placed[joint.id] = Limb { ring: parent.ring + 1, start, end, parent_angle: parent.angle() }
  }

  placed.values()
}

// By id. A branch that has no children is a tip itself, and is left out.
fn count_tips(joints: [Joint]) -> Map<Text, Int> {
  var tips = Map<Text, Int>()
  for _, joint in reverse joints {
    own = tips.get(joint.id) else 1
    if joint.parent_id is some(parent_id) { tips.get_or_insert(parent_id, 0) += own }
  }

  tips
}

pub const rim = 260.0

// `depth` is how many rings are drawn.
pub fn Limb.radius(self, depth: Int) -> F64 { rim * F64(@ring) / F64(depth) }

pub fn point(angle: F64, distance: F64) -> (F64, F64) {
  radians = angle * 3.141592653589793 / 180.0
  (distance * radians.sin(), -distance * radians.cos())
}

fn point_text(angle: F64, distance: F64) -> Text {
  (x, y) = point(angle, distance)
  "{x.to_fixed(1)} {y.to_fixed(1)}"
}

// An SVG path that curves out from the parent to this branch.
pub fn Limb.path(self, depth: Int) -> Text {
  outer = @radius(depth)
  inner = outer - rim / F64(depth)
  middle = (inner + outer) / 2.0
  bend = "{point_text(@parent_angle, middle)} {point_text(@angle(), middle)}"
  "M{point_text(@parent_angle, inner)} C{bend} {point_text(@angle(), outer)}"
}

// An SVG path along this branch's share of a ring.
pub fn Limb.arc(self, distance: F64) -> Text {
  is_large = if @end - @start > 180.0 { 1 } else { 0 }
  "M{point_text(@start, distance)} A{distance} {distance} 0 {is_large} 1 {point_text(@end, distance)}"
}
