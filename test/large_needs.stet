// Asking what one contestant needs mustn't cost the square of a large field either.

import ../test_helpers/answers { need_of }
import ../test_helpers/cost { is_cheap }
import ../test_helpers/large_fields { Draw, Kind, drawn, field, large_quiz }

fn take_steps(kind: Kind, draw: Draw, name: Str, top: Int) {
  if drawn(kind, draw).need(name, top, budget: 3) is none { panic("{name} is there") }
}

fn ask_what_wins_quiz() {
  need = need_of(large_quiz(), "99", top: 1)
  if "{need}" != "sure with 1500001, possible with 11" { panic("{need}") }
}

fn main() -> u8 {
  var passes = List<Bool>()
  for kind in Kind.all {
    for draw in Draw.all {
      for (name, top) in [("9", 1), ("5", field / 2)] {
        case = "steps for {name}, with {kind} contests for {draw}"
        passes.push(is_cheap(case, 1 << 30, () => take_steps(kind, draw, name, top)))
      }
    }
  }

  passes.push(is_cheap("a quiz's last rounds", 1 << 30, () => ask_what_wins_quiz()))
  if passes.has(false) { 1 } else { 0 }
}
