// Why a moved cross misses every sequin, and why one is only refused if it has no clear place.
part of marks

// A cross can always stay where it is, and never moves more than a quarter of the largest hoop.
spec fn is_room(room: Bounds) -> Bool {
  -16_384 <= room.low.x <= 0 <= room.high.x <= 16_384
    and -16_384 <= room.low.y <= 0 <= room.high.y <= 16_384
}

spec fn all_miss_cross(sequins: Sequins, x: Int, y: Int) -> Bool {
  sequins.miss(Offset { x, y })
    and sequins.miss(Offset { x: x - arm, y })
    and sequins.miss(Offset { x: x + arm, y })
    and sequins.miss(Offset { x, y: y - arm })
    and sequins.miss(Offset { x, y: y + arm })
}

spec fn misses_cross(sequins: [Point], x: Int, y: Int, clearance: Int) -> Bool {
  gaps.is_gap(x, y, sequins, clearance)
    and gaps.is_gap(x - arm, y, sequins, clearance)
    and gaps.is_gap(x + arm, y, sequins, clearance)
    and gaps.is_gap(x, y - arm, sequins, clearance)
    and gaps.is_gap(x, y + arm, sequins, clearance)
}

proof fn far_sequins_are_missed(sequins: Sequins, nearby: [Point], x: Int, y: Int) {
  spec clearance = sequins.clearance

  require every sequin in nearby { sequins.has(sequin) }
  require every sequin: Point {
    if sequins.has(sequin) and not nearby.has(sequin) {
      (sequin.x - x).abs() > clearance + arm or (sequin.y - y).abs() > clearance + arm
    }
  }

  claim misses_cross(nearby, x, y, clearance) == all_miss_cross(sequins, x, y)

  // Any other sequin is too far from each of the cross's five holes on one axis alone.
  prove every sequin: Point {
    if sequins.has(sequin) and not nearby.has(sequin) { misses_cross([sequin], x, y, clearance) }
  } by {
    gaps.far_is_outside(x, y, sequin, clearance)
    gaps.far_is_outside(x - arm, y, sequin, clearance)
    gaps.far_is_outside(x + arm, y, sequin, clearance)
    gaps.far_is_outside(x, y - arm, sequin, clearance)
    gaps.far_is_outside(x, y + arm, sequin, clearance)
  }
}

pub proof fn sequins_stand_for_holes(
  sequins: Sequins,
  holes: [Hole],
  clearance: Clearance,
  hooping: Hooping,
) {
  require sequins.are_those_of(holes, clearance)
  claim every stuck: NoClearPlace {
    if stuck.is_blocked_by(sequins, hooping) {
      stuck.is_justified(hooping, holes, clearance)
        and clearance > 0
        and holes.any(hole => hole.has_sequin)
    }
  } by {
    prove may_go(stuck.usual, stuck.usual, stuck.side, hooping)
  }
}
