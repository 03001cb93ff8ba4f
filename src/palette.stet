// The colors, which are chosen for a black background.
import extra/tui { Color, Style }
import ./nectar { Flower }

pub const black = Color.numbered(16)

fn ink(number: u8) -> Style { Style { color: :numbered(number), background: black } }

pub const plain = ink(252)
pub const strong = Style { ..ink(231), bold: true }
pub const quiet = ink(245)
pub const darkness = ink(236)
pub const good = ink(120)
pub const bad = ink(203)
pub const wax = Style { ..ink(222), bold: true }
pub const remembered_wax = ink(94)
pub const trail = ink(33)
pub const honey = ink(214)
pub const remembered_honey = ink(130)

pub table scent(flower: Flower) -> Style {
  :bramble => ink(209)
  :clover  => ink(218)
  :heather => ink(177)
  :linden  => ink(155)
  :thistle => ink(81)
}
