// Reads a packed file from disk, a band at a time.
import io
import ./packed { Index, MergedBand, Model, Unreadable }

pub type PackedFile { file: io.File, index: Index }

pub fn PackedFile.open(path: Path) -> PackedFile {
  file = io.open(path)
  size = file.size()
  header_end = packed.header_end(read_part(file, 0, min(size, packed.prefix_size)), size)
  index = Index.read(read_part(file, 0, header_end), size)
  PackedFile { file, index }
}

pub fn PackedFile.model(self) -> read Model { @index.model }

pub fn PackedFile.band(self, number: Int) -> MergedBand {
  extent = @index.bands[number]
  @index.decode_band(number, read_part(@file, extent.start, extent.end))
}

fn read_part(file: io.File, start: Size, end: Size) -> List<u8> {
  file.read_exact(start, end - start) else fail Unreadable.cut_short
}
