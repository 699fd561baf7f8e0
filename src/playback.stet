// Follows records as the machine would, and refuses any that would be unsafe to sew.
import ./cloth { as_listed, in_single_steps, offset_of }
import ./design { Hole, ThreadNumber, uses_threads_up_to }
import ./geometry { Hoop, Length, Point, origin, point_at, units_per_mm }
import ./machine {
  Offset, Record, is_in_cloth, is_jumping, is_safe, loads_threads_up_to, long_jumps_are_cut,
  loose_thread, moved, needle_after, punctures, thread_after,
}

// Besides what lies on the cloth, thread goes down each hole and back, and each cut wastes a tail.
const thread_per_hole = 2 * units_per_mm
const thread_per_tail = 30 * units_per_mm

pub table Fault | message: Str {
  out_of_range  | "the needle goes further than the format can reach"
  outside_hoop  | "the needle leaves the hoop"
  uncut_jump    | "a jump is over the limit, and has no cut before it"
  uncut_color   | "a color change has no cut before it"
  no_thread     | "a stitch comes before the first color"
  no_stitches   | "there's nothing to sew"
}

pub data Sewing {
  holes: List<Hole>,
  thread_mm: Map<ThreadNumber, Int>,  // An estimate for each thread, in the order of first use.
} where not holes.is_empty()

pub fn play(records: [Record], jump_limit: Length, hoop: Hoop?) -> Sewing {
  claim never panics
  claim terminates
  claim succeeds == (is_safe(records, jump_limit, hoop) and not punctures(records).is_empty())
  claim if succeeds {
    as_listed(result.holes) == punctures(records) and in_single_steps(result.holes)
  }

  claim if succeeds {
    every _, mm in result.thread_mm { mm >= 0 }
  }

  claim every count: Int {
    if succeeds and loads_threads_up_to(records, count) { uses_threads_up_to(result.holes, count) }
  }

  var holes = List<Hole>(), used = Map<ThreadNumber, F64>()
  var needle = origin, last_hole = origin, is_cut = false, has_jumped = false
  var loaded: ThreadNumber? = none
  for index, record in records {
    spec done = records[..index]

    invariant is_safe(done, jump_limit, hoop) and as_listed(holes) == punctures(done)
    invariant needle_after(done) == offset_of(needle) and thread_after(done) == loaded
    invariant if hoop is some(area) { area.holds(needle.x, needle.y) }
    invariant loose_thread(done)
      == if is_cut {
        none
      } else {
        Offset { x: needle.x - last_hole.x, y: needle.y - last_hole.y }
      }

    invariant every count: Int {
      if loads_threads_up_to(records, count) {
        uses_threads_up_to(holes, count) and not (loaded is some(thread) and thread > count)
      }
    }

    // No record uses more than this, so an estimate always fits in an Int.
    invariant every _, units in used { 0.0 <= units <= F64(index) * 131_072.0 }
    invariant is_cut or last_hole.is_within(jump_limit, needle)
    invariant if loaded is not none { is_in_cloth(done) == (not is_cut and not has_jumped) }
    invariant if is_in_cloth(done) {
      holes.last() is some(last) and last.at == needle and last.thread == loaded
    }

    invariant in_single_steps(holes)

    proof machine.safe_from_the_start(records, index + 1, jump_limit, hoop)
    if record is :stitch(step) | :sequin(step) | :jump(step) {
      needle = point_at(needle.x + step.dx, needle.y + step.dy) else fail Fault.out_of_range
      if hoop is some(area) and not area.holds(needle.x, needle.y) { fail Fault.outside_hoop }
    }

    match record {
      :stitch(_) | :sequin(_) => {
        thread = loaded else fail Fault.no_thread

        // This record's move is the last step of any jump before it.
        if has_jumped and not is_cut {
          proof jump_is_safe_in_reach(records, index, jump_limit, last_hole, needle)
          if not last_hole.is_within(jump_limit, needle) { fail Fault.uncut_jump }
        }

        is_joined = not is_cut and not has_jumped
        holes.push(Hole { at: needle, thread, is_joined, has_sequin: record is :sequin(_) })
        laid = if is_cut { F64(thread_per_tail) } else { last_hole.distance_to(needle) }
        proof one_more_record_fits(used.get(thread) else 0.0, laid + F64(thread_per_hole), index)
        used.get_or_insert(thread, 0.0) += laid + F64(thread_per_hole)
        last_hole = needle
        is_cut = false
        has_jumped = false
      }
      :jump(_) => {
        proof jump_is_safe_in_reach(records, index, jump_limit, last_hole, needle)
        if not is_cut and not last_hole.is_within(jump_limit, needle) { fail Fault.uncut_jump }
        has_jumped = true
      }
      :cut => is_cut = true
      :color(thread) => {
        if not is_cut { fail Fault.uncut_color }
        loaded = thread
      }
    }
  }

  if holes.is_empty() { fail Fault.no_stitches }
  prove every _, units in used { 0.0 <= units <= 4e19 }
  Sewing { holes, thread_mm: Map.of_pairs(used.map((thread, units) => (thread, whole_mm(units)))) }
}

// A record that carries an uncut jump on is safe just when it ends in reach of the last hole.
proof fn jump_is_safe_in_reach(
  records: [Record],
  index: Int,
  limit: Length,
  last_hole: Point,
  needle: Point,
) {
  require 0 <= index < records.size
  claim if long_jumps_are_cut(records[..index], limit)
      and is_jumping(records[..index], records[index])
      and loose_thread(records[..index]) is some(loose)
      and moved(loose, records[index])
        == Offset { x: needle.x - last_hole.x, y: needle.y - last_hole.y } {
    long_jumps_are_cut(records[..index + 1], limit) == last_hole.is_within(limit, needle)
  }
}

// The margin between the two bounds covers rounding.
proof fn one_more_record_fits(used: F64, more: F64, count: Size) {
  require count < 1 << 48, 0.0 <= used <= F64(count) * 131_072.0, 0.0 <= more <= 100_000.0
  claim 0.0 <= used + more <= F64(count + 1) * 131_072.0
}

fn whole_mm(units: F64) -> Int {
  proved require 0.0 <= units <= 4e19
  claim never panics
  claim result >= 0

  (units / F64(units_per_mm)).ceil().to_int()
    else panic("a record uses only a few meters of thread")
}
