// The records that the machine obeys, and what they do. The needle starts at the origin.
import ./design { ThreadNumber }
import ./geometry { Hoop, max_coordinate }
import ./steps { Step }

pub type Record =
  | stitch(Step)  // Move, and go through the cloth.
  | sequin(Step)  // Move, drop a sequin and sew it down.
  | jump(Step)    // Move with the needle up.
  | cut
  | color(ThreadNumber)

// The rest of this file is the model of the machine that the claims are about.

pub spec data Offset { x: Int, y: Int }

pub spec fn moved(from: Offset, record: Record) -> Offset {
  match record {
    :stitch(step) | :sequin(step) | :jump(step) => Offset {
      x: from.x + step.dx,
      y: from.y + step.dy,
    }
    :cut | :color(_) => from
  }
}

pub spec fn needle_after(records: [Record]) -> Offset {
  last = records.last() else return Offset { x: 0, y: 0 }
  moved(needle_after(records[..records.size - 1]), last)
}

// How far the needle has dragged the thread since it was last in the cloth, or none if it's cut.
pub spec fn loose_thread(records: [Record]) -> Offset? {
  last = records.last() else return Offset { x: 0, y: 0 }
  before = loose_thread(records[..records.size - 1])
  match last {
    :stitch(_) | :sequin(_) => Offset { x: 0, y: 0 }
    :jump(_) => moved(try before, last)
    :cut => none
    :color(_) => before
  }
}

// The needle is inside the hoop after every record.
pub spec fn stays_in(records: [Record], hoop: Hoop) -> Bool {
  if records.is_empty() { return true }
  needle = needle_after(records)
  stays_in(records[..records.size - 1], hoop)
    and -hoop.half_width <= needle.x <= hoop.half_width
    and -hoop.half_height <= needle.y <= hoop.half_height
}

// Uncut thread is never dragged further than the limit, however many steps a jump has.
pub spec fn long_jumps_are_cut(records: [Record], limit: Int) -> Bool {
  claim if result and loose_thread(records) is some(loose) { not is_longer(loose, limit) }

  last = records.last() else return true
  before = records[..records.size - 1]
  long_jumps_are_cut(before, limit)
    and not (is_jumping(before, last)
      and loose_thread(before) is some(loose)
      and is_longer(moved(loose, last), limit))
}

// A stitch moves before it sews, so one that follows a jump makes that jump's last step.
pub spec fn is_jumping(before: [Record], next: Record) -> Bool {
  next is :jump(_) or (goes_through(next) and not is_in_cloth(before))
}

pub spec fn is_longer(offset: Offset, limit: Int) -> Bool {
  offset.x * offset.x + offset.y * offset.y > limit * limit
}

// How many sequins the machine drops at one place.
pub spec fn drops_at(records: [Record], x: Int, y: Int) -> Int {
  last = records.last() else return 0
  is_here = last is :sequin(_) and needle_after(records) == Offset { x, y }
  drops_at(records[..records.size - 1], x, y) + if is_here { 1 } else { 0 }
}

// One time that the needle goes through the cloth.
pub spec data Puncture {
  from: Offset?,  // Where the stitch that ends here starts, or none after a jump or a cut.
  at: Offset,
  thread: ThreadNumber?,
  has_sequin: Bool,
}

// All that the machine does to the cloth, in order.
pub spec fn punctures(records: [Record]) -> [Puncture] {
  last = records.last() else return []
  before = records[..records.size - 1]
  if not goes_through(last) { return punctures(before) }
  punctures(before) + [
    Puncture {
      from: if is_in_cloth(before) { needle_after(before) } else { none },
      at: needle_after(records),
      thread: thread_after(before),
      has_sequin: last is :sequin(_),
    },
  ]
}

pub spec fn goes_through(record: Record) -> Bool { record is :stitch(_) | :sequin(_) }

pub spec fn is_in_cloth(records: [Record]) -> Bool {
  records.last() is some(last) and goes_through(last)
}

pub spec fn thread_after(records: [Record]) -> ThreadNumber? {
  last = records.last() else return none
  if last is :color(thread) { thread } else { thread_after(records[..records.size - 1]) }
}

// Each change of color follows a cut, and nothing is sewn before the first.
pub spec fn is_threaded(records: [Record]) -> Bool {
  last = records.last() else return true
  before = records[..records.size - 1]
  is_threaded(before) and match last {
    :stitch(_) | :sequin(_) => thread_after(before) is not none
    :color(_) => loose_thread(before) is none
    :jump(_) | :cut => true
  }
}

// All that the format can reach.
pub const whole_range = Hoop { half_width: max_coordinate, half_height: max_coordinate }

pub spec fn is_safe(records: [Record], jump_limit: Int, hoop: Hoop?) -> Bool {
  stays_in(records, hoop else whole_range)
    and long_jumps_are_cut(records, jump_limit)
    and is_threaded(records)
}

pub proof fn safe_from_the_start(records: [Record], count: Int, jump_limit: Int, hoop: Hoop?) {
  require 0 <= count <= records.size
  claim if is_safe(records, jump_limit, hoop) { is_safe(records[..count], jump_limit, hoop) }

  if count < records.size {
    safe_from_the_start(records[..records.size - 1], count, jump_limit, hoop)
  }
}

pub spec fn loads_threads_up_to(records: [Record], count: Int) -> Bool {
  records.all(record => not (record is :color(thread) and thread > count))
}
