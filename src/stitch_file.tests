import codec
import ./design { Hole }

const gold = Thread { name: "gold", rgb: [0xd4, 0xa0, 0x17] }

fn sample() -> List<u8> {
  placement = Placement {
    hoop: Hoop { half_width: 500, half_height: 256 },
    center: Point { x: -1, y: 2 },
  }

  holes: List<Hole> = [
    Hole { at: Point { x: -3, y: 0 }, thread: 1, is_joined: false },
    Hole { at: Point { x: 27, y: 40 }, thread: 1, is_joined: true, has_sequin: true },
  ]
  of_design(Design { setup: Setup { threads: [gold], jump_limit: 100, placement }, holes }).encode()
}

test "the format, worked by hand" {
  fields = [
    "53544348 01 6400",
    "01 f401 0001 ffff 0200",
    "0100 d4a017 04 676f6c64",
    "0100000000000000".repeat(5),
    "fdff 0000 1b00 2800",
    "0000000000000000 2700000000000000",
    "030000 040100 02fd00 000000 011e28",
  ]
  body = codec.from_hex(fields.join("").replace(" ", "")) else panic("that's hex")
  expect sample() == sealed(body)
  expect decode(sample()).encode() == sample()
}

test "a file reads back as it was written" (
  first: Hole,
  rest: List<Hole>,
  jump_limit: Length,
  center: Point?,
) {
  hoop = Hoop { half_width: 32_767, half_height: 32_767 }
  setup = Setup {
    threads: [gold, Thread { name: "añil", rgb: [0, 0, 255] }],
    jump_limit,
    placement: center.map(point => Placement { hoop, center: point }),
  }

  holes = ([first] + rest).map(hole => Hole { ..hole, thread: hole.thread % 3 })
  file = of_design(Design { setup, holes })
  expect decode(file.encode()) == file
}

test "a header holds the most threads, and a name of any length" {
  var threads = List.filled(design.max_threads, gold)
  threads[256] = Thread { ..gold, name: "é".repeat(each(63, 64, 9000)) }
  holes = [u16(255), 256, 257, 65_535].map(thread => Hole {
    at: geometry.origin,
    thread,
    is_joined: false,
  })

  file = decode(of_design(Design { setup: Setup { threads, jump_limit: 0 }, holes }).encode())
  expect file.setup.threads == threads and file.sewing.holes == holes
}

test "a file with a changed bit or a missing end is refused" {
  bytes = sample()
  for at in 0..bytes.size {
    expect decode(bytes[..at]) fails Invalid { .. }
    for bit in 0..8 {
      var damaged = copy bytes
      damaged[at] ^= 1 << bit
      expect decode(damaged) fails Invalid { .. }
    }
  }
}

fn sealed(body: [u8]) -> List<u8> { body + crc.crc32(0, body).le_bytes() }

// The sample with one byte changed, and a checksum to fit.
fn altered(at: Int, byte: u8) -> List<u8> {
  var body = sample()
  body.truncate(body.size - checksum_size)
  body[at] = byte
  sealed(body)
}

fn refusal(at: Int, byte: u8) -> Text? {
  _ = decode(altered(at, byte)) catch invalid { return invalid.reason }
  none
}

test "a wrong file is refused even if its checksum is right" {
  expect refusal(4, 2) == "it's in another version of the format"
  expect refusal(7, 2) == "its header is invalid"
  expect refusal(22, 0x1b) == "its header is invalid"
  expect refusal(21, 127) == "it ends too soon"
  expect refusal(each(26, 66, 82), 9) == "its header doesn't match its records"
  expect refusal(94, 2) == "it uses a thread that its header doesn't list"
  expect refusal(96, 5) == "record 3 is invalid"
  expect refusal(97, 0x80) == "record 3 is invalid"
}

test "with any byte changed, a file is refused or read exactly" {
  for at in 0..sample().size - checksum_size {
    for byte in 0..=255 {
      bytes = altered(at, u8(byte))
      file = decode(bytes) catch _ { continue }
      expect file.encode() == bytes
    }
  }
}
