// Writes a picture as a PNG file, with a palette and no compression.
import crc
import ./picture { Picture }

// The longer side of an image, in pixels, is at most this.
pub const side = 1000

// A small picture is enlarged by a whole factor.
pub fn encode(drawing: Picture) -> List<u8> {
  require 1 <= drawing.width <= side, 1 <= drawing.height <= side

  zoom = side / max(drawing.width, drawing.height)
  var header = List<u8>()
  header.put_be32(u32(drawing.width * zoom))
  header.put_be32(u32(drawing.height * zoom))
  header.extend([8, 3, 0, 0, 0])  // A pixel is 8 bits, which index the palette.

  var palette = List<u8>()
  for shade in 0..256 { palette.extend(picture.rgb(u8(shade))) }

  var file: List<u8> = [0x89, 'P', 'N', 'G', '\r', '\n', 0x1a, '\n']
  add_chunk(edit file, "IHDR", header)
  add_chunk(edit file, "PLTE", palette)
  add_chunk(edit file, "IDAT", pixel_stream(drawing, zoom))
  add_chunk(edit file, "IEND", [])
  file
}

fn add_chunk(edit file: List<u8>, name: Str, contents: [u8]) {
  file.put_be32(u32(contents.size))
  file.extend(name)
  file.extend(contents)
  file.put_be32(crc.crc32(crc.crc32(0, name), contents))
}

// Returns a zlib stream that has a stored block for each row.
fn pixel_stream(drawing: Picture, zoom: Int) -> List<u8> {
  var stream: List<u8> = [0x78, 0x01], checksum = Adler {}
  height = drawing.height * zoom
  for y in 0..height {
    var row: List<u8> = [0]  // The row isn't filtered.
    start = y / zoom * drawing.width
    for shade in drawing.shades[start..start + drawing.width] { row.grow_by(zoom, shade) }

    stream.push(if y == height - 1 { 1 } else { 0 })
    stream.put_le16(u16(row.size))
    stream.put_le16(~u16(row.size))
    stream.extend(row)
    checksum.add(row)
  }

  stream.put_be32((checksum.high << 16) | checksum.low)
  stream
}

type Adler { low: u32 = 1, high: u32 = 0 }

fn Adler.add(edit self, bytes: [u8]) {
  for byte in bytes {
    @low = (@low + byte) % 65_521
    @high = (@high + @low) % 65_521
  }
}

test "the checksum matches the usual example" {
  var checksum = Adler {}
  checksum.add("Wikipedia")
  expect checksum == Adler { high: 0x11e6, low: 0x0398 }
}
