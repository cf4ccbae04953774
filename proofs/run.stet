// What it means to run a model over a message.

import ans { Choices, Prediction }
import /src/odds { Odds }

// The model's state before each symbol and after the last, and the odds that it gave each symbol.
pub spec data Run<State: Owned + Copy> { states: List<State>, odds: List<Odds?> }

pub spec fn Run.follows<State: Owned + Copy, P: Prediction, E>(
  self,
  symbols: [P.Symbol],
  start: State,
  predict: pure fn(State) -> read P fails E,
  update: pure fn(edit State, P.Symbol) fails E,
) -> Bool {
  @odds.size == symbols.size
    and @states.size == symbols.size + 1
    and identical(@states[0], start)
    and every i, symbol in symbols {
      predict(@states[i]) returns _
        and predict(@states[i]) returns prediction
        and prediction.odds_of(symbol) == @odds[i]
        and updated(@states[i], symbol, update) returns _
        and updated(@states[i], symbol, update) returns next
        and identical(next, @states[i + 1])
    }
}

// A claim can't make a call that edits its argument, but it can call this.
fn updated<State: Owned + Copy, S, E>(
  take start: State,
  symbol: S,
  update: pure fn(edit State, S) fails E,
) -> State fails E {
  var state = start
  update(edit state, symbol)
  state
}

pub fn run_model<State: Owned + Copy, P: Prediction, E>(
  symbols: [P.Symbol],
  start: State,
  predict: pure fn(State) -> read P fails E,
  update: pure fn(edit State, P.Symbol) fails E,
) -> ProofOnly<Run<State>> fails E {
  claim if succeeds { result.follows(symbols, start, predict, update) }

  var state = copy start, run: ProofOnly<Run<State>> = proof_only(Run { states: [start], odds: [] })
  for i, symbol in symbols {
    invariant run.follows(symbols[..i], start, predict, update) and identical(run.states[i], state)

    _prediction = predict(state)
    spec odds = _prediction.odds_of(symbol)
    state = updated(state, symbol, update)
    run = proof_only(Run { states: run.states + [state], odds: run.odds + [odds] })
  }

  run
}

pub fn run_choices<State: Owned + Copy, S: Equal + Copy + Owned, E>(
  symbols: [S],
  start: State,
  predict: pure fn(State) -> Choices<S> fails E,
  update: pure fn(edit State, S) fails E,
) -> ProofOnly<Run<State>> fails E {
  claim if succeeds { result.follows(symbols, start, predict, update) }

  var state = copy start, run: ProofOnly<Run<State>> = proof_only(Run { states: [start], odds: [] })
  for i, symbol in symbols {
    invariant run.follows(symbols[..i], start, predict, update) and identical(run.states[i], state)

    _prediction = predict(state)
    spec odds = _prediction.odds_of(symbol)
    state = updated(state, symbol, update)
    run = proof_only(Run { states: run.states + [state], odds: run.odds + [odds] })
  }

  run
}
