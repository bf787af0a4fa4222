// The hill's cells in a small space. In a browser each Cell is an object, and a copy of them all
// takes over ten times as much.
import ./cell { Cell, Seam }

// Each cell has a word, with its limestone, its seam and whether it has ever had dripstone. The few
// that have are also in `dripstones` and `dates`, in the same order.
pub type PackedCells { words: List<u16>, dripstones: List<u16>, dates: List<Int> }

pub spec fn PackedCells.holds(self, cells: [Cell]) -> Bool {
  cells.size == @words.size and every k in 0..cells.size {
    is_packed(
      cells[k],
      @words[k],
      @words[..k].count(word => word >= dripped_on),
      @dripstones,
      @dates,
    )
  }
}

spec fn is_packed(here: Cell, word: Int, at: Int, dripstones: [u16], dates: [Int]) -> Bool {
  here.limestone == word % per_seam
    and Int(here.seam) == word % dripped_on / per_seam
    and if word < dripped_on {
      here.dripstone == 0 and here.laid_in == 0
    } else {
      dripstones.get(at) == here.dripstone and dates.get(at) == here.laid_in
    }
}

const per_seam = cell.full + 1
const dripped_on = per_seam * 3

fn word_for(here: Cell) -> u16 {
  rock = here.limestone + Int(here.seam) * per_seam
  u16(if here.dripstone == 0 and here.laid_in == 0 { rock } else { rock + dripped_on })
}

inline fn cell_from(word: u16, dripstone: Int, laid_in: Int) -> Cell {
  seam: Seam = match word % dripped_on / per_seam {
    0 => :plain
    1 => :crack
    else => :clay
  }

  Cell { limestone: word % per_seam, dripstone, seam, laid_in }
}

pub fn pack(cells: [Cell]) -> PackedCells {
  claim result.holds(cells)

  var words = List.filled(cells.size, u16(0)), dripstones = List<u16>(), dates = List<Int>()
  for k, here in cells {
    invariant dripstones.size == dates.size
    invariant dates.size == words[..k].count(word => word >= dripped_on)

    // A cell's place in the short lists is the number of dripped-on cells before it.
    invariant every j in 0..k {
      is_packed(cells[j], words[j], words[..j].count(word => word >= dripped_on), dripstones, dates)
    }

    words[k] = word_for(here)
    if words[k] >= dripped_on {
      dripstones.push(u16(here.dripstone))
      dates.push(here.laid_in)
    }
  }

  PackedCells { words, dripstones, dates }
}

pub fn PackedCells.unpack(self) -> List<Cell> {
  claim @holds(result)

  var cells = List<Cell>(), next = 0
  for word in @words {
    if word < dripped_on {
      cells.push(cell_from(word, 0, 0))
    } else {
      cells.push(cell_from(word, @dripstones[next], @dates[next]))
      next += 1
    }
  }

  cells
}

test "cells come back as they were packed" (cells: List<Cell>) {
  expect pack(cells).unpack() == cells
}

test "the fullest cells come back, and so does the date of dripstone that has dissolved" {
  cells = Seam.all.flat_map(seam => [
    Cell { limestone: cell.full, seam },
    Cell { limestone: cell.full, seam, laid_in: -35_000 },
    Cell { dripstone: 1666, seam },
    Cell { seam },
  ])

  expect pack(cells).unpack() == cells
}
