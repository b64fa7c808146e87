// Packs a grid in several growth orders, and keeps the smallest file.
import parallel
import ./audit
import ./boxes { Rules }
import ./faithful
import ./grid { Grid, air, band_height }
import ./grow { Order }
import ./packed { Index, MergedBand, Model }
import ./totals { Totals }

// How one order did.
pub data Trial { model: Model, file: List<u8>, box_count: Int, totals: Totals }

pub fn compare(deposit: Grid, rules: Rules, orders: [Order]) -> List<Trial> {
  parallel.map(orders, order => try_order(deposit, rules, order))
}

// The first one wins a tie.
pub fn smallest(trials: [Trial]) -> read Trial {
  require not trials.is_empty()
  claim every trial in trials { result.file.size <= trial.file.size }

  trials.min_by(trial => trial.file.size) else never
}

fn model_of(deposit: Grid, rules: Rules, order: Order) -> Model {
  Model {
    origin: deposit.origin,
    shape: deposit.shape,
    rock_names: deposit.rock_names,
    rules,
    order,
    survey: deposit.survey,
  }
}

type BandTrial { encoded: List<u8>, box_count: Int, totals: Totals }

fn try_order(deposit: Grid, rules: Rules, order: Order) -> Trial {
  model = model_of(deposit, rules, order)
  bands = parallel.filled_by(deposit.shape.band_count(), number => try_band(deposit, model, number))
  Trial {
    model,
    file: packed.assemble(model, bands.map(band => band.encoded)),
    box_count: bands.sum(band => band.box_count),
    totals: totals.combined(bands.map(band => band.totals)),
  }
}

fn try_band(deposit: Grid, model: Model, number: Int) -> BandTrial {
  band = deposit.band(number)
  found = grow.cover(band, model.rules, model.order)
  merged = MergedBand { benches: totals.measure(band, found, model.rules), boxes: found }
  BandTrial {
    encoded: packed.encode_band(model, number, merged),
    box_count: merged.boxes.count(box => box.rock != air),
    totals: totals.combined(merged.bench_totals(model)),
  }
}

// Reads a packed file as a tablet would, and audits what it finds against the cells.
pub fn passes_audit(file: [u8], deposit: Grid, rules: Rules) -> Bool {
  claim if result { is_faithful_file(file, deposit, rules) }

  index = Index.read(file, file.size) catch _ { return false }
  if index.model != model_of(deposit, rules, index.model.order) { return false }

  verdicts = parallel.filled_by(deposit.shape.band_count(), number => {
    band_passes_audit(file, index, deposit, number)
  })

  not verdicts.has(false)
}

fn band_passes_audit(file: [u8], index: Index, deposit: Grid, number: Int) -> Bool {
  claim if result { has_faithful_band(file, index, deposit, number) }

  extent = index.bands[number]
  merged = index.decode_band(number, file[extent.start..extent.end]) catch _ { return false }
  (band, rules) = (deposit.band(number), index.model.rules)
  audit.is_faithful(band, merged.boxes, rules)
    and audit.is_flattening_right(merged.benches, band, merged.boxes, rules)
}

// The file can be read, is about this deposit, and has each of its benches in a faithful band.
pub spec fn is_faithful_file(file: [u8], deposit: Grid, rules: Rules) -> Bool {
  Index.read(file, file.size) returns index
    and index.model.origin == deposit.origin
    and index.model.shape == deposit.shape
    and index.model.rock_names == deposit.rock_names
    and index.model.survey == deposit.survey
    and index.model.rules == rules
    and every z in 0..deposit.shape.height {
      has_faithful_band(file, index, deposit, z / band_height)
    }
}

// The band's bytes decode to boxes and figures that are faithful to its part of the deposit.
spec fn has_faithful_band(file: [u8], index: Index, deposit: Grid, number: Int) -> Bool {
  rules = index.model.rules
  index.bands.get(number) is some(extent)
    and extent.start <= extent.end <= file.size
    and index.decode_band(number, file[extent.start..extent.end]) returns merged
    and deposit.band(number) returns _
    and grid.is_band_of(deposit.band(number), deposit, number)
    and faithful.keeps_rules(deposit.band(number), merged.boxes, rules)
    and faithful.is_flattening(merged.benches, deposit.band(number), merged.boxes, rules)
}
