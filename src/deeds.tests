// What a person may do at one step of a generated or random test.
import ./room { Move }

// Whoever isn't in the room clocks in, whatever their deed.
pub type Deed = comes_or_goes | sits | stands | sets | pinches | pulls | spikes

pub fn Deed.move(self) -> Move {
  match self {
    :sets => :set
    :pinches => :pinch('B', none)
    :pulls => :pull
    :spikes => :spike
    :comes_or_goes | :sits | :stands => panic("{self} isn't a move")
  }
}
