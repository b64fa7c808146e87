// The packed file, which is laid out so that one band can be read without the others:
//
//   8 bytes   "OREBOX", a zero and the version
//   8 bytes   the size of the header, lowest byte first
//   4 bytes   the CRC-32 of the header
//   a Header, which has the size and the CRC-32 of each band. In version 2, it's a SurveyedHeader,
//     and in version 3 a LumpedHeader
//   a StoredBand for each band, from the lowest up
//
// The bytes depend on the names of the fields and cases in those records, and in all that they
// hold: Model, Position, Shape, Rules, Order, Survey, Axes, Axis and Flattening. So those names
// have to stay.
import bytes { Bytes }
import crc
import ./box_codec { Kinds }
import ./boxes { CellBox, Rules }
import ./grid { Position, Rock, Shape, band_height }
import ./grow { Order }
import ./survey { Survey, meters }
import ./totals { Flattening, Totals }

const magic = "OREBOX\0"

// Any change to how boxes are coded, or to `band_height`, needs a new version. Lumped waste gets
// version 3, and other block models version 2, so older programs can still read every other file.
const plain_version: u8 = 1
const surveyed_version: u8 = 2
const lumped_version: u8 = 3

pub const prefix_size = 20

pub type Unreadable =
  | not_packed
  | other_version(u8)
  | cut_short
  | too_long
  | bad_header
  | bad_band(lowest_bench: Text, highest_bench: Text)

Unreadable is Shown {
  fn text(self) -> LogLine {
    match self {
      :not_packed => "this isn't a packed ore model"
      :other_version(found) => "the packed file has version {found}, and only {plain_version} to {lumped_version} can be read"
      :cut_short => "the packed file is cut short"
      :too_long => "the packed file has extra bytes at its end"
      :bad_header => "the packed file's header is damaged"
      :bad_band(lowest, highest) => "the packed file is damaged in benches {lowest} to {highest}"
    }
  }
}

// All that the file says about a deposit, apart from its boxes. A plain deposit has a Model too,
// and it's the survey that makes one a block model.
pub data Model {
  origin: Position,
  shape: Shape,
  rock_names: List<Text> where it.size <= Rock.max_value(),
  rules: Rules,
  order: Order,
  survey: Survey? = none,
}

// The survey is stored apart, since even a none would change the bytes of version 1.
Model is Bytes { skip survey }

pub fn Model.last_rock(self) -> Rock { Rock(@rock_names.size) }

fn Model.kinds(self) -> Kinds {
  Kinds { last_rock: @last_rock(), allows_unestimated: @survey is not none }
}

// A block model's bench is named by its floor's elevation, and any other by its number.
pub fn Model.bench_name(self, z: Int) -> Text {
  if @survey is some(survey) { meters(survey.axes.z.low_face(z)) } else { "{z}" }
}

// The geologist's number for the deposit's highest bench.
pub fn Model.top_bench(self) -> Int { @shape.height - 1 + @origin.z }

// The geologist's number for a band's lowest bench.
pub fn Model.lowest_bench(self, band_number: Int) -> Int { band_number * band_height + @origin.z }

// The geologist's coordinates for a place in a band.
pub fn Model.locate(self, band_number: Int, x: Int, y: Int, z: Int) -> (Int, Int, Int) {
  (x + @origin.x, y + @origin.y, z + @lowest_bench(band_number))
}

data Header { model: Model, bands: List<BandEntry> } where bands.size == model.shape.band_count()

data SurveyedHeader { plain: Header, survey: Survey }
  where survey.densities.size == plain.model.rock_names.size

data LumpedHeader { lumped: Header, survey: Survey? }
  where survey is none or survey?.densities.size == lumped.model.rock_names.size

data BandEntry { size: Size, checksum: u32 }

// `benches` is what was flattened on each, and `boxes` is from box_codec. Both names are stored.
data StoredBand { benches: List<Flattening>, boxes: List<u8> }

Header is Bytes { is_saved = true }
SurveyedHeader is Bytes { is_saved = true }
LumpedHeader is Bytes { is_saved = true }
StoredBand is Bytes { is_saved = true }

// A band's boxes, and what they flattened on each of its benches.
pub data MergedBand { boxes: List<CellBox>, benches: List<Flattening> }

pub fn MergedBand.bench_totals(self, model: Model) -> List<Totals> {
  totals.by_bench(@boxes, model.rules, @benches, model.survey)
}

pub fn encode_band(model: Model, band_number: Int, band: MergedBand) -> List<u8> {
  coded = box_codec.encode(band.boxes, model.shape.band_shape(band_number), model.kinds())
  bytes.encode(StoredBand { benches: band.benches, boxes: coded })
}

// Returns the whole file, given the result of `encode_band` for each band.
pub fn assemble(model: Model, bands: [List<u8>]) -> List<u8> {
  entries = bands.map(band => BandEntry { size: band.size, checksum: crc.crc32(0, band) })
  (version, header) = encode_header(Header { model, bands: entries })
  var file = copy magic.bytes
  file.push(version)
  file.put_le64(u64(header.size))
  file.put_le32(crc.crc32(0, header))
  file.extend(header)
  for band in bands { file.extend(band) }
  file
}

// Returns the file's version too.
fn encode_header(header: Header) -> (u8, List<u8>) {
  if header.model.rules.lumps_waste {
    stored = LumpedHeader { lumped: header, survey: header.model.survey }
    return (lumped_version, bytes.encode(stored))
  }

  survey = header.model.survey else return (plain_version, bytes.encode(header))
  (surveyed_version, bytes.encode(SurveyedHeader { plain: header, survey }))
}

// The checksum doesn't cover the version, but each kind of header has its own field names, so none
// decodes as another.
fn decode_header(version: u8, stored: [u8]) -> Header? {
  if version == plain_version { return bytes.try_decode<Header>(stored) }
  if version == surveyed_version {
    both = try bytes.try_decode<SurveyedHeader>(stored)
    return Header { ..both.plain, model: Model { ..both.plain.model, survey: both.survey } }
  }

  LumpedHeader { lumped, survey } = try bytes.try_decode<LumpedHeader>(stored)
  rules = Rules { ..lumped.model.rules, lumps_waste: true }
  Header { ..lumped, model: Model { ..lumped.model, rules, survey } }
}

// Returns where the header ends, given at least the file's prefix, or all of it if it's shorter.
pub fn header_end(start: [u8], file_size: Size) -> Size fails Unreadable {
  if not start.starts_with(magic) { fail :not_packed }
  if start.size < prefix_size { fail :cut_short }
  version = start[magic.size]
  if version < plain_version or version > lumped_version { fail :other_version(version) }
  header_size = Size.of(start.load_le64(8)) else fail :bad_header
  if header_size > file_size - prefix_size { fail :cut_short }
  prefix_size + header_size
}

// A file's model, and where its bands are.
pub type Index { pub readonly model: Model, pub readonly bands: List<BandExtent> }
pub data BandExtent { start: Size, end: Size, checksum: u32 }

// `start` is the file's bytes, at least as far as `header_end`.
pub fn Index.read(start: [u8], file_size: Size) -> Index fails Unreadable {
  // A header is only believed if it matches its checksum, and its bands end where the file does.
  claim if succeeds {
    start.le32(16) == crc.crc32(0, start[20..20 + Int(start.load_le64(8))])
  }

  claim if succeeds { result.bands.last() is some(top) and top.end == file_size }

  var offset = header_end(start, file_size)
  stored = start.slice(prefix_size, offset) else fail :cut_short
  if start.le32(16) != crc.crc32(0, stored) { fail :bad_header }
  header = decode_header(start[magic.size], stored) else fail :bad_header

  var bands = List<BandExtent>()
  for entry in header.bands {
    if entry.size > file_size - offset { fail :cut_short }
    bands.push(BandExtent { start: offset, end: offset + entry.size, checksum: entry.checksum })
    offset += entry.size
  }

  if offset < file_size { fail :too_long }
  Index { model: header.model, bands }
}

// `input` is the bytes of that band's extent.
pub fn Index.decode_band(self, band_number: Int, input: [u8]) -> MergedBand fails Unreadable {
  claim if succeeds { crc.crc32(0, input) == @bands[band_number].checksum }

  shape = @model.shape.band_shape(band_number)
  lowest = @model.lowest_bench(band_number)
  damaged =
    Unreadable.bad_band(@model.bench_name(lowest), @model.bench_name(lowest + shape.height - 1))
  if crc.crc32(0, input) != @bands[band_number].checksum { fail damaged }

  stored = bytes.try_decode<StoredBand>(input) else fail damaged
  if stored.benches.size != shape.height { fail damaged }
  if not stored.benches.all(bench => is_possible(bench, shape)) { fail damaged }
  found = box_codec.decode(stored.boxes, shape, @model.kinds()) catch _ { fail damaged }
  MergedBand { boxes: found, benches: stored.benches }
}

// A bench can't lose more than the squares of its cells, each of which fits in a u64.
fn is_possible(bench: Flattening, shape: Shape) -> Bool {
  most = i128(u64.max_value()) * shape.area()
  0 <= bench.lost_ore_squares <= most and 0 <= bench.lost_waste_squares <= most
}
