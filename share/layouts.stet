// The kinds of box that a facility keeps grids in.

pub table BoxKind | slot_count: Int | title: Str {
  tray_24         | 24              | "24-slot tray"
  tray_12         | 12              | "12-slot tray"
  cryo_4          | 4               | "4-slot cryo box"
}

// The letters on a box's lid, which begin the name of each of its slots.
pub type BoxCode = Text
  where 1 <= it.size <= 3 and it.bytes.all(byte => byte is 'A'..='Z'),
    "Use one to three capital letters."

// Slots are numbered from 1.
pub data Slot { box: Text, number: Int }

pub fn Slot.name(self) -> Text { "{@box}{@number}" }

pub fn BoxKind.has_slot(self, number: Int) -> Bool { 1 <= number <= @slot_count }

// What a grid is called. It's never written on the grid, which is why there's a register.
pub fn grid_name(number: Int) -> Text { "G-{number.zero_pad(3)}" }
