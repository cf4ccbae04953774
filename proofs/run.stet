// What it means to run a model over a message.

import ans { Prediction }
import /src/odds { Odds, are_slots_for }
import /src/prediction { gives_back }

// The model's state before each symbol and after the last, and the odds that it gave each symbol.
pub spec data Run<State: Owned + Copy> { states: List<State>, odds: List<Odds?> }

// Whether this is what the model does on these symbols. The stand-ins are proved for any kind of
// prediction, so this also says that the slots match the odds, as they do for the package's three.
//
// Each call is asked about twice. Only `returns _` says that it doesn't panic or run forever, and
// only `returns` with a name gives its result.
pub spec fn Run.follows<State: Owned + Copy, P: Prediction, E>(
  self,
  symbols: [P.Symbol],
  start: State,
  predict: pure fn(State) -> read P fails E,
  update: pure fn(edit State, P.Symbol) fails E,
) -> Bool {
  @odds.size == symbols.size
    and @states.size == symbols.size + 1
    and identical(@states[0], start)
    and every i, symbol in symbols {
      predict(@states[i]) returns _
        and predict(@states[i]) returns prediction
        and prediction.odds_of(symbol) == @odds[i]
        and are_slots_for(prediction.slots_of(symbol), @odds[i])
        and gives_back(prediction, symbol)
        and updated(@states[i], prediction.as_decoded(symbol), update) returns _
        and updated(@states[i], prediction.as_decoded(symbol), update) returns next
        and identical(next, @states[i + 1])
    }
}

// A claim can't make a call that edits its argument, but it can call this.
pub fn updated<State: Owned + Copy, S, E>(
  take start: State,
  symbol: S,
  update: pure fn(edit State, S) fails E,
) -> State fails E {
  var state = start
  update(edit state, symbol)
  state
}
