// How far a season has come. Only a final one has a winner.

pub type Phase = open | provisional | final

pub table phase_of(is_open: Bool, is_provisional: Bool) -> Phase {
  true  | _     => :open
  false | true  => :provisional
  false | false => :final
}

// A Board says that its season is open by having minutes left.
pub fn phase_of_board(minutes_left: Int?, is_provisional: Bool) -> Phase {
  phase_of(minutes_left is not none, is_provisional)
}
