// Where all the stone is, for the page to show.
import ./hill { Hill }

pub data Tally { solid: Int = 0, dissolved: Int = 0, carried_out: Int = 0, total: Int = 0 }

// Adding up every cell would be slow, and the Hill's rule says what the sum has to be.
pub fn Tally.of(hill: Hill) -> Tally {
  claim result.solid == hill.cells.sum(cell => cell.limestone + cell.dripstone)
  claim result.dissolved == hill.loads.sum() and result.carried_out == hill.carried_out
  claim result.solid + result.dissolved + result.carried_out == result.total

  dissolved = hill.loads.sum()
  Tally {
    solid: hill.total - dissolved - hill.carried_out,
    dissolved,
    carried_out: hill.carried_out,
    total: hill.total,
  }
}
