import ./grid { air }
import ./samples

const model = Model {
  origin: Position { x: 1, y: 1, z: 100 },
  shape: Shape { width: 3, depth: 2, height: 9 },
  rock_names: ["basalt", "skarn"],
  rules: Rules { cutoff: 50, tolerance: 10 },
  order: :yxz,
}

const block_model = Model {
  ..model,
  survey: Survey { ..samples.pit_survey, densities: [1, 300_000] },
}

fn each_model() -> Model {
  Model {
    ..each(model, block_model),
    rules: Rules { ..model.rules, lumps_waste: each(false, true) },
  }
}

const merged: List<MergedBand> = [
  MergedBand {
    boxes: [
      CellBox { x: 0, y: 0, z: 0, width: 2, depth: 2, height: 8, rock: 1, grade_sum_per_bench: 14 },
      CellBox { x: 2, y: 0, z: 0, depth: 2, height: 5, rock: 2, grade_sum_per_bench: 9001 },
      CellBox { x: 2, y: 0, z: 5, depth: 2, height: 3, rock: 2, grade_sum_per_bench: 8000 },
    ],
    benches: List.filled(8, Flattening { lost_waste_squares: 4, largest_change: 1 }),
  },
  MergedBand {
    boxes: [CellBox { x: 0, y: 0, z: 0, width: 3, depth: 2, rock: air, grade_sum_per_bench: 0 }],
    benches: [Flattening {}],
  },
]

fn write(bands: [MergedBand], about: Model = model) -> List<u8> {
  assemble(about, List.filled_by(bands.size, number => encode_band(about, number, bands[number])))
}

fn read(file: [u8]) -> (Model, List<MergedBand>) {
  index = Index.read(file, file.size)
  var bands = List<MergedBand>()
  for number, extent in index.bands {
    bands.push(index.decode_band(number, file[extent.start..extent.end]))
  }

  (index.model, bands)
}

test "a file reads back" {
  about = each_model()
  expect read(write(merged, about)) == (about, merged)
}

test "no version passes for another" {
  var file = write(merged, each_model())
  version = u8(each(1..=3))
  if version == file[magic.size] { return }
  file[magic.size] = version
  expect read(file) fails :bad_header
}

// This is a LumpedHeader that may break its rule.
data ForgedHeader is Bytes { lumped: Header, survey: Survey }

test "a lumped block model needs a density for each rock type" {
  header = Header { model, bands: List.filled(2, BandEntry { size: 0, checksum: 0 }) }
  count = each(1, 2, 3)
  survey = Survey { ..samples.pit_survey, densities: List.filled(count, 1) }
  stored = bytes.encode(ForgedHeader { lumped: header, survey })
  expect (decode_header(lumped_version, stored) is not none) == (count == 2)
}

test "a block model's damaged benches are named by their floors" {
  var file = write(merged, Model { ..block_model, origin: Position { x: 0, y: 0, z: 0 } })
  file[file.size - 1] ^= 1
  expect read(file) fails :bad_band("12.5", "12.5")
}

test "a file that's cut short anywhere is refused, and so is one that's too long" {
  file = write(merged, each_model())
  for size in 0..magic.size { expect read(file[..size]) fails :not_packed }
  for size in magic.size..file.size { expect read(file[..size]) fails :cut_short }
  expect read(file + [0]) fails :too_long
}

test "every flipped bit is noticed" {
  file = write(merged, each_model())
  for bit in 0..8 * file.size {
    var damaged = copy file
    damaged[bit / 8] ^= u8(1) << (bit % 8)
    expect read(damaged) fails _
  }
}

test "a refusal says what's wrong" {
  var file = write(merged)
  file[file.size - 1] ^= 1
  expect read(file) fails :bad_band("108", "108")
  file[prefix_size] ^= 1
  expect read(file) fails :bad_header
  for version in [u8(0), 4] {
    file[magic.size] = version
    expect read(file) fails :other_version(version)
  }
}

test "impossible flattening is refused, even with a right checksum" {
  var forged = copy merged
  forged[1].benches = each(
    List<Flattening>(),
    [Flattening { lost_ore_squares: -1 }],
    [Flattening { lost_waste_squares: i128.max_value() }],
  )

  expect read(write(forged)) fails :bad_band("108", "108")
}

test "a header that's forged with a right checksum can't cause a panic" {
  file = write(merged, each_model())
  end = header_end(file, file.size)
  for at in prefix_size..end {
    for byte in [0, 1, 0x7f, 0x80, 0xff, file[at] +% 1, file[at] -% 1] {
      var forged = copy file
      forged[at] = byte
      forged.store_le32(16, crc.crc32(0, forged[prefix_size..end]))
      (found, bands) = read(forged) catch Unreadable(_) { continue }
      expect bands.sum(band => band.bench_totals(found).size) == found.shape.height
    }
  }
}

// A round trip still passes if the encoder and the decoder change together, but the files that are
// already on tablets would be lost. These totals were added up from the cells that were packed.
const version1: [u8] = embed "../test/golden/version1.ore"

test "a file of version 1 still reads" {
  (found, bands) = read(version1)
  expect bands.flat_map(band => band.bench_totals(found)).map(bench => bench.estimated().grade_sum)
    == [6565, 12386, 20053, 26260, 30531, 29142, 25199, 18021, 12302, 5396]
}

// These are the ore's and the waste's lost squares and the largest change, for each bench. They
// were found by comparing test/golden/version1_cells.csv with the unpacked cells.
test "a file of version 1 still gives each bench's flattening" {
  expected: List<(i128, i128, u32)> = [
    (1250, 40160, 72),
    (1256, 52112, 57),
    (8398, 46624, 83),
    (2892, 39778, 69),
    (3896, 49368, 67),
    (6632, 25870, 48),
    (2152, 30412, 57),
    (3128, 40568, 61),
    (6480, 26740, 52),
    (0, 18098, 43),
  ]

  (_, bands) = read(version1)
  benches = bands.flat_map(band => band.benches)
  expect expected == benches.map(bench => {
    (bench.lost_ore_squares, bench.lost_waste_squares, bench.largest_change)
  })
}
