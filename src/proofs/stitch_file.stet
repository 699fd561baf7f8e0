// The bytes of each part of a file. Its writer claims to append them, and its reader claims that if
// they come next, it returns the same value.
part of stitch_file

spec fn is_body_of(body: [u8], file: StitchFile) -> Bool {
  file.summary_bytes() returns _
    and body == header_bytes(file.setup, file.summary_bytes()) + records_bytes(file.records)
}

spec fn header_bytes(setup: Setup, summary: [u8]) -> [u8] {
  signature.bytes + [version] + setup_bytes(setup) + summary
}

spec fn setup_bytes(setup: Setup) -> [u8] {
  hoop: [u8] = if setup.placement is some(placement) {
    [1] + placement_bytes(placement)
  } else {
    [0]
  }

  two_bytes(setup.jump_limit) + hoop + two_bytes(setup.threads.size) + threads_bytes(setup.threads)
}

spec fn placement_bytes(placement: Placement) -> [u8] {
  two_bytes(placement.hoop.half_width)
    + two_bytes(placement.hoop.half_height)
    + two_bytes(placement.center.x)
    + two_bytes(placement.center.y)
}

spec fn threads_bytes(threads: [Thread]) -> [u8] { threads.flat_map(thread_bytes) }

spec fn thread_bytes(thread: Thread) -> [u8] {
  thread.rgb[..] + leb128.encoding(thread.name.size) + thread.name.bytes
}

spec fn records_bytes(records: [Record]) -> [u8] {
  records.flat_map(record => record_bytes(record)[..])
}

spec fn two_bytes(number: Int) -> [u8] {
  [u8(number.floor_mod(256)), u8(number.floor_div(256).floor_mod(256))]
}
