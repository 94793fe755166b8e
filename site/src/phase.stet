// How far a season has come. Only a final one has a winner.
import ../../src/board { Board }

pub type Phase = open | provisional | final

pub fn phase_of(board: Board) -> Phase {
  if board.minutes_left is not none { return :open }
  if board.is_provisional { :provisional } else { :final }
}
