// A short text that stands for a drawing, wherever it lies and however it's turned or flipped.
import codec
import sha256
import ./fit { Placement }
import ./grid { Shape }

// The SHA-256 of the first in order of its eight pictures. The drawing has to be trimmed.
// Fingerprints are saved, so any change to this would reopen every accepted mix-up.
pub fn of(drawing: Shape) -> Text {
  // Putting it in the corner first lets the prover see that a move keeps the fingerprint.
  of_cornered(drawing.moved(-drawing.bounds.left, -drawing.bounds.top))
}

fn of_cornered(drawing: Shape) -> Text {
  // Every turn pays for this, and mirroring a picture is much quicker than posing the shape again.
  turned = Placement { pose: :right }.apply(drawing)
  pictures = [rows_of(drawing), rows_of(turned)]
    .flat_map(rows => [rows, rows.reversed()])
    .flat_map(rows => [rows, rows.map(row => row.reversed())])
    .map(rows => rows.join("\n"))
  codec.hex(sha256.sha256(pictures.min() else panic("there are eight pictures")))
}

fn rows_of(shape: Shape) -> List<List<u8>> {
  area = shape.bounds
  List.filled_by(area.height(), row => {
    List.filled_by(area.width(), column => symbol(shape.has(area.left + column, area.top + row)))
  })
}

fn symbol(is_inked: Bool) -> u8 {
  if is_inked { '#' } else { '.' }
}
