// Writes and reads the machine's files, which FORMAT.md describes.
part proofs/stitch_file

import crc
import cursor { Cursor }
import leb128
import ./assembler
import ./cloth { as_listed, as_sewn, in_single_steps }
import ./design {
  Design, Placement, Setup, Thread, Threads, bounds_of, is_thread_name, sequins_at,
  uses_threads_up_to,
}
import ./geometry { HalfSide, Hoop, Length, Point, point_at }
import ./machine {
  Record, drops_at, is_safe, loads_threads_up_to, long_jumps_are_cut, punctures, stays_in,
}
import ./playback { Sewing }
import ./steps { Delta, Step }

const signature = "STCH"
const version: u8 = 1
const checksum_size = 4

pub data Invalid { reason: Text }

// Each of these has been played back, so nothing unsafe is either written or read.
pub type StitchFile {
  pub readonly setup: Setup,
  pub readonly records: List<Record>,
  pub readonly sewing: Sewing,
}
  claim is_safe(@records, @setup.jump_limit, @setup.placement?.hoop)
  claim as_listed(@sewing.holes) == punctures(@records) and in_single_steps(@sewing.holes)
  claim uses_threads_up_to(@sewing.holes, @setup.threads.size)
  claim loads_threads_up_to(@records, @setup.threads.size)
  claim if playback.play(@records, @setup.jump_limit, @setup.placement?.hoop) returns played {
    identical(@sewing, played)
  }
  claim every _, mm in @sewing.thread_mm { mm >= 0 }

fn checked(take setup: Setup, take records: List<Record>) -> StitchFile {
  claim succeeds
    == (is_safe(records, setup.jump_limit, setup.placement?.hoop)
      and not punctures(records).is_empty()
      and loads_threads_up_to(records, setup.threads.size))

  sewing = playback.play(records, setup.jump_limit, setup.placement?.hoop) catch fault {
    fail Invalid { reason: fault.message }
  }

  if records.any(record => record is :color(thread) and thread > setup.threads.size) {
    fail Invalid { reason: "it uses a thread that its header doesn't list" }
  }

  StitchFile { setup, records, sewing }
}

pub fn of_design(source: Design) -> StitchFile {
  proved require source.is_valid()
  claim never panics
  claim terminates
  claim result.setup == source.setup
  claim punctures(result.records) == as_sewn(source.holes)
  claim long_jumps_are_cut(result.records, source.setup.jump_limit)
  claim every x: Int, y: Int {
    drops_at(result.records, x, y) == sequins_at(source.holes, x, y)
  }

  claim every hoop: Hoop {
    if source.holes.all(hole => hoop.holds(hole.at.x, hole.at.y)) { stays_in(result.records, hoop) }
  }

  checked(source.setup, assembler.assemble(source.holes, source.setup.jump_limit)) catch _ {
    panic("a design lists its threads and fits its hoop, so its records are safe")
  }
}

pub fn StitchFile.to_design(self) -> Design { Design { setup: @setup, holes: @sewing.holes } }

pub proof fn reads_back_as_written(file: StitchFile) { claim decode(file.encode()) == file }

// In the order of their codes in a file.
pub type Kind = stitch | sequin | jump | cut | color

pub table kind_of(record: Record) -> Kind {
  :stitch(_) => :stitch
  :sequin(_) => :sequin
  :jump(_)   => :jump
  :cut       => :cut
  :color(_)  => :color
}

pub fn StitchFile.count(self, kind: Kind) -> Size {
  @records.count(record => kind_of(record) == kind)
}

// Counts each kind in one pass, since a file can have millions of records.
pub fn StitchFile.counts(self) -> List<Int> {
  claim result.size == Kind.all.size and every kind: Kind { result[Int(kind)] == @count(kind) }

  var counts = List.filled(Kind.all.size, 0)
  for record in @records { counts[Int(kind_of(record))] += 1 }
  counts
}

// ## Writing

pub fn StitchFile.encode(self) -> List<u8> {
  claim never panics
  claim terminates
  claim is_sealed(result) and is_body_of(result[..result.size - checksum_size], self)

  var out = copy signature.bytes
  out.push(version)
  put_setup(edit out, @setup)
  out.extend(@summary_bytes())
  for index, record in @records {
    invariant out == header_bytes(@setup, @summary_bytes()) + records_bytes(@records[..index])

    out.extend(record_bytes(record))
  }

  out.put_le32(crc.crc32(0, out))
  out
}

fn put_setup(edit out: List<u8>, setup: Setup) {
  claim out == old out + setup_bytes(setup)

  out.put_le16(u16(setup.jump_limit))
  out.push(if setup.placement is none { 0 } else { 1 })
  if setup.placement is some(placement) {
    out.put_le16(u16(placement.hoop.half_width))
    out.put_le16(u16(placement.hoop.half_height))
    put_point(edit out, placement.center)
  }

  out.put_le16(u16(setup.threads.size))
  spec before = out
  for index, thread in setup.threads {
    invariant out == before + threads_bytes(setup.threads[..index])

    out.extend(thread.rgb)
    cursor.put_length_prefixed(edit out, thread.name)
  }
}

fn put_point(edit out: List<u8>, point: Point) {
  out.put_le16(u16.wrap(point.x))
  out.put_le16(u16.wrap(point.y))
}

// The part of the header that follows from the records: counts, bounds and thread use.
fn StitchFile.summary_bytes(self) -> List<u8> {
  claim never panics
  claim result.size == summary_size(@setup)

  var out = List<u8>()
  for count in @counts() { out.put_le64(u64(count)) }
  bounds = bounds_of(@sewing.holes)
  put_point(edit out, bounds.low)
  put_point(edit out, bounds.high)
  for thread in 0..=@setup.threads.size {
    out.put_le64(u64(@sewing.thread_mm.get(u16(thread)) else 0))
  }

  out
}

fn summary_size(setup: Setup) -> Int { 8 * Kind.all.size + 4 * 2 + 8 * (setup.threads.size + 1) }

fn record_bytes(record: Record) -> [u8; 3] {
  claim record_of(result) == record

  code = u8(Int(kind_of(record)))
  match record {
    :stitch(step) | :sequin(step) | :jump(step) => [code, u8.wrap(step.dx), u8.wrap(step.dy)]
    :cut => [code, 0, 0]
    :color(thread) => [code, u8(thread % 256), u8(thread / 256)]
  }
}

// ## Reading

pub fn decode(bytes: [u8]) -> StitchFile {
  claim never panics
  claim terminates

  // This doesn't call `is_sealed`, since a slip there would then change the claim too.
  claim if succeeds {
    bytes.size >= 4 and bytes.le32(bytes.size - 4) == crc.crc32(0, bytes[..bytes.size - 4])
  }

  claim every file: StitchFile {
    if is_sealed(bytes) and is_body_of(bytes[..bytes.size - checksum_size], file) {
      succeeds and result == file
    }
  }

  if not bytes.starts_with(signature) { fail Invalid { reason: "it isn't a stitch file" } }
  if not is_sealed(bytes) {
    fail Invalid { reason: "it's damaged or cut short: its checksum is wrong" }
  }

  body = bytes[..bytes.size - checksum_size]
  read_body(body) catch cursor.Error(_) { fail Invalid { reason: "it ends too soon" } }
}

// It ends in the checksum of all that comes before.
fn is_sealed(bytes: [u8]) -> Bool {
  size = bytes.size - checksum_size
  size >= 0 and bytes.le32(size) == crc.crc32(0, bytes[..size])
}

fn read_body(body: [u8]) -> StitchFile {
  claim every file: StitchFile {
    if is_body_of(body, file) { succeeds and result == file }
  }

  var input = cursor.new(body)
  _ = input.bytes(signature.size)
  if input.u8() != version {
    fail Invalid { reason: "it's in another version of the format" }
  }

  setup = read_setup(edit input) else fail Invalid { reason: "its header is invalid" }
  prove every file: StitchFile {
    if is_body_of(body, file) {
      setup == file.setup and input.rest == file.summary_bytes() + records_bytes(file.records)
    }
  }

  summary = input.bytes(summary_size(setup))
  prove every file: StitchFile {
    if is_body_of(body, file) {
      summary == file.summary_bytes() and input.rest == records_bytes(file.records)
    }
  }

  file = checked(setup, read_records(edit input))
  if file.summary_bytes() != summary {
    fail Invalid { reason: "its header doesn't match its records" }
  }

  file
}

fn read_records(edit input: Cursor) -> List<Record> {
  claim every written: List<Record> {
    if old input.rest == records_bytes(written) { succeeds and result == written }
  }

  var records = List<Record>()
  while not input.is_at_end() {
    invariant every written: List<Record> {
      if old input.rest == records_bytes(written) {
        records.is_prefix_of(written) and input.rest == records_bytes(written[records.size..])
      }
    }

    record = record_of([input.u8(), input.u8(), input.u8()])
      else fail Invalid { reason: "record {records.size + 1} is invalid" }
    records.push(record)
  }

  records
}

fn read_setup(edit input: Cursor) -> Setup? {
  claim every written: Setup {
    if (old input.rest).starts_with(setup_bytes(written)) {
      succeeds and result == written and old input.rest == setup_bytes(written) + input.rest
    }
  }

  var setup = Setup { threads: [], jump_limit: try Length.of(input.le16()) }
  match input.u8() {
    0 => {}
    1 => setup.placement = try read_placement(edit input)
    else => return none
  }

  setup.threads = try read_threads(edit input)
  setup
}

fn read_threads(edit input: Cursor) -> Threads? {
  claim every written: Threads {
    if (old input.rest).starts_with(two_bytes(written.size) + threads_bytes(written)) {
      succeeds
        and result == written
        and old input.rest == two_bytes(written.size) + threads_bytes(written) + input.rest
    }
  }

  count = input.le16()
  var threads: Threads = []
  for index in 0..count {
    invariant threads.size == index
    invariant every written: Threads {
      if (old input.rest).starts_with(two_bytes(written.size) + threads_bytes(written)) {
        count == written.size
          and threads == written[..index]
          and old input.rest == two_bytes(count) + threads_bytes(threads) + input.rest
      }
    }

    threads.push(try read_thread(edit input))
  }

  threads
}

fn read_thread(edit input: Cursor) -> Thread? {
  claim every written: Thread {
    if (old input.rest).starts_with(thread_bytes(written)) {
      succeeds and result == written and old input.rest == thread_bytes(written) + input.rest
    }
  }

  rgb = [input.u8(), input.u8(), input.u8()]
  name = try input.length_prefixed().utf8()
  if not is_thread_name(name) { return none }
  Thread { name, rgb }
}

fn read_placement(edit input: Cursor) -> Placement? {
  claim every written: Placement {
    if (old input.rest).starts_with(placement_bytes(written)) {
      succeeds and result == written and old input.rest == placement_bytes(written) + input.rest
    }
  }

  hoop = Hoop {
    half_width: try HalfSide.of(input.le16()),
    half_height: try HalfSide.of(input.le16()),
  }

  Placement { hoop, center: try point_at(i16.wrap(input.le16()), i16.wrap(input.le16())) }
}

fn record_of(bytes: [u8; 3]) -> Record? {
  [code, first, second] = bytes
  match try Kind.all.get(code) {
    :stitch => :stitch(try step_of(first, second))
    :sequin => :sequin(try step_of(first, second))
    :jump => :jump(try step_of(first, second))
    :cut => if first == 0 and second == 0 { :cut } else { none }
    :color => :color(u16(first) + 256 * u16(second))
  }
}

fn step_of(dx: u8, dy: u8) -> Step? {
  Step { dx: try Delta.of(i8.wrap(dx)), dy: try Delta.of(i8.wrap(dy)) }
}
