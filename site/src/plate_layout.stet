// Where each part of a plate is drawn, in the units of its viewBox.
import ../../share/layouts { BoxKind }

pub const width = 880
pub const middle = width / 2
pub const box_top = 22
pub const tray_half_width = 140
pub const cryo_radius = 132

const columns = 4
const column_pitch = 60
const row_pitch = 72
const first_row = box_top + 62
const balloon_offset = 176

pub data Point { x: Int, y: Int }

// A leader runs from the slot to a bend, and then level to the callout's balloon.
pub data Spot { slot: Point, bend: Point, balloon: Point }

pub fn Spot.is_left(self) -> Bool { @balloon.x < middle }

pub fn box_height(kind: BoxKind) -> Int {
  if kind is :cryo_4 { 2 * cryo_radius } else { kind.slot_count / columns * row_pitch + 46 }
}

pub fn height(kind: BoxKind) -> Int { box_height(kind) + 2 * box_top + 6 }

pub fn spot(kind: BoxKind, number: Int) -> Spot {
  if kind is :cryo_4 { cryo_spot(number) } else { tray_spot(number) }
}

// A tray is numbered as a page is read. The inner columns' leaders slip out between the rows, below
// on the left and above on the right, so that none crosses a slot and the callouts stay in order.
fn tray_spot(number: Int) -> Spot {
  (row, column) = ((number - 1) / columns, (number - 1) % columns)
  x = middle + (2 * column - 3) * column_pitch / 2
  slot = Point { x, y: first_row + row * row_pitch }
  step = row_pitch / 2
  match column {
    1 => with_leader(slot, -step, step)
    2 => with_leader(slot, step, -step)
    else => with_leader(slot, 0, 0)
  }
}

// A cryo box is numbered clockwise from its notch, which is drawn at the top.
fn cryo_spot(number: Int) -> Spot {
  across = if number <= 2 { 1 } else { -1 }
  down = if number is 2 | 3 { 1 } else { -1 }
  with_leader(Point { x: middle + 52 * across, y: box_top + cryo_radius + 52 * down }, 0, 0)
}

fn with_leader(slot: Point, across: Int, down: Int) -> Spot {
  bend = Point { x: slot.x + across, y: slot.y + down }
  x = if slot.x < middle { middle - balloon_offset } else { middle + balloon_offset }
  Spot { slot, bend, balloon: Point { x, y: bend.y } }
}

test "slots are inside the plate, and neither they nor their callouts overlap" (kind: BoxKind) {
  spots = List.filled_by(kind.slot_count, i => spot(kind, i + 1))
  for i, one in spots {
    expect 18 <= one.balloon.y <= height(kind) - 18
    expect box_top + 25 <= one.slot.y <= box_top + box_height(kind) - 25
    for earlier in spots[..i] {
      expect (one.slot.x - earlier.slot.x).abs() + (one.slot.y - earlier.slot.y).abs() >= 60
      expect one.is_left() != earlier.is_left() or (one.balloon.y - earlier.balloon.y).abs() >= 36
    }
  }
}

test "a tray is numbered along its rows, and a cryo box clockwise from the top right" {
  expect [1, 2, 4, 5].map(number => spot(:tray_12, number).slot).map(at => (at.x - middle, at.y))
    == [(-90, 84), (-30, 84), (90, 84), (-90, 156)]
  expect [1, 2, 3, 4].map(number => spot(:cryo_4, number).slot).map(at => (at.x - middle, at.y))
    == [(52, 102), (52, 206), (-52, 206), (-52, 102)]
}
