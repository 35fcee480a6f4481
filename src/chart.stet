// Draws floor charts: a set seen from above, with the band at the top.
import ./figure { Dancer }
import ./tangle { is_tangled }
import ./trace { Frame, Spot, patch_radius }

const rows = 2 * patch_radius + 1
const columns = 2 * rows  // Two characters side by side are about as wide as one is tall.
const panels_per_row = 4

pub data Panel { caption: Text, frame: Frame }

// Draws the panels side by side, in as many rows as they need. A collision is drawn as `**`, and
// all tangled arms as `!`.
pub fn draw(panels: [Panel]) -> Text {
  var lines = List<Text>()
  for row in panels.chunks(panels_per_row) {
    pictures = row.map(panel => framed(panel))
    for at in 0..rows + 2 { lines.push(pictures.map(picture => picture[at]).join("  ")) }
  }

  lines.join("\n")
}

fn framed(panel: Panel) -> List<Text> {
  var lines: List<Text> = ["+{" {panel.caption} ".pad_end(columns, '-')}+"]
  for row in picture_of(panel.frame).cells { lines.push("|{row.utf8_lossy()}|") }
  lines.push("+{"-".repeat(columns)}+")
  lines
}

type Picture { cells: List<List<u8>> = List.filled(rows, List.filled(columns, u8(' '))) }

fn picture_of(frame: Frame) -> Picture {
  var picture = Picture {}
  for place in trace.starting_spots { picture.write(place, ". ") }

  for hold in frame.holds {
    from = frame.spot(hold.first.dancer)
    to = frame.spot(hold.second.dancer)
    picture.draw_arms(from, to, if is_tangled(frame, hold) { '!' } else { stroke(from, to) })
  }

  for dancer in Dancer.all {
    spot = frame.spot(dancer)
    picture.write(
      spot,
      if frame.spots.count(each => each == spot) > 1 { "**" } else { dancer.label },
    )
  }

  picture
}

fn stroke(from: Spot, to: Spot) -> u8 {
  across = to.x - from.x
  down = to.y - from.y
  if across.abs() > 2 * down.abs() { return '-' }
  if down.abs() > 2 * across.abs() { return '|' }
  if across * down > 0 { '\\' } else { '/' }
}

fn row_of(spot: Spot) -> Int { spot.y + patch_radius }

fn column_of(spot: Spot) -> Int { 2 * (spot.x + patch_radius) }

fn Picture.write(edit self, spot: Spot, label: Str) {
  for at, byte in label.bytes { @cells[row_of(spot)][column_of(spot) + at] = byte }
}

// A line that is nearly level gets a mark in each column, and any other gets one in each row.
fn Picture.draw_arms(edit self, from: Spot, to: Spot, mark: u8) {
  across = column_of(to) - column_of(from)
  down = row_of(to) - row_of(from)
  steps = if stroke(from, to) == '-' { across.abs() } else { down.abs() }
  for step in 1..steps {
    row = row_of(from) + nearest(down * step, steps)
    edit cell = @cells[row][column_of(from) + nearest(across * step, steps)]
    cell = if cell == '!' {
      '!'
    } else if (cell, mark) is ('/', '\\') | ('\\', '/') {
      'X'
    } else {
      mark
    }
  }

  // That gives no mark to a pair in adjoining rows who are this close, but a tangle has to show.
  if mark == '!' and steps == 1 and across != 0 {
    leftmost = if across > 0 { from } else { to }
    @write(Spot { x: leftmost.x + 1, y: leftmost.y }, "!")
  }
}

fn nearest(numerator: Int, denominator: Int) -> Int {
  (2 * numerator + denominator).floor_div(2 * denominator)
}
