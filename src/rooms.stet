// Which of two obstacles limits a beam more.
import ./clearance { ZoneRadius }
import ./units { Metres }

// What an obstacle leaves to spare in one case, and the whole radius of the zone above it. That's
// 0 at a tower, and nowhere else. The highest dish is 10,500 m above the lowest ground.
pub data Room { spare: Metres where it <= 10_500, zone_radius: ZoneRadius }

// A lack of room is measured in metres, and room to spare as a share of the zone's radius. So a
// tower's own row comes last, unless it lacks room.
pub spec fn Room.is_tighter_than(self, other: Room) -> Bool {
  if @spare < 0 or other.spare < 0 { return @spare < other.spare }
  if @zone_radius == 0 or other.zone_radius == 0 { return @zone_radius > 0 }
  @spare.units * other.zone_radius.units < other.spare.units * @zone_radius.units
}

// No radius is over 500,000 mm, so two shares that differ are at least one of these parts apart.
const parts_per_share = 500_000 * 500_000

// A key that's lower for a tighter room, and the same only for an exact tie.
pub fn Room.rank(self) -> Int {
  if @spare < 0 { return @spare.units }
  if @zone_radius == 0 { return Int.max_value() }
  parts_per_share * @spare.units / @zone_radius.units
}

pub proof fn ranks_are_exact() {
  claim every one: Room {
    every other: Room { (one.rank() < other.rank()) == one.is_tighter_than(other) }
  } by {
    two_ranks_are_exact(one, other)
  }
}

proof fn two_ranks_are_exact(one: Room, other: Room) {
  claim (one.rank() < other.rank()) == one.is_tighter_than(other)

  // Put both quotients over the product of the radii, which is at most parts_per_share.
  if one.spare >= 0 and other.spare >= 0 and one.zone_radius > 0 and other.zone_radius > 0 {
    rank_scales(one, other.zone_radius.units)
    rank_scales(other, one.zone_radius.units)
    radii = one.zone_radius.units * other.zone_radius.units
    prove 0 < radii <= parts_per_share
    if one.rank() < other.rank() {
      mul_monotonic(one.rank() + 1, other.rank(), radii)
    } else {
      mul_monotonic(other.rank(), one.rank(), radii)
    }
  }
}

proof fn rank_scales(room: Room, scale: Int) {
  spec divisor = room.zone_radius.units * scale

  require room.spare >= 0, room.zone_radius > 0, scale > 0

  claim room.rank() * divisor
    <= parts_per_share * room.spare.units * scale
    < (room.rank() + 1) * divisor
}
