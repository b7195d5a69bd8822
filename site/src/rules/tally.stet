// The outcomes of one layout's trials, sorted so that they can be drawn as a bar of dots.
import office/verdict { Harvest }
import ./crop
import ./study { Outcome, outcome_of }

// A trial is numbered by its field, and a report by its first. `outcomes` goes by those numbers,
// and `order` has them from best outcome to worst.
pub type Tally { pub readonly outcomes: List<Outcome>, pub readonly order: List<Int> }

pub fn Tally.new(outcomes: [Outcome]) -> Tally {
  // Every trial gets exactly one dot.
  claim result.outcomes == outcomes and is_permutation(result.order, range_list(0, outcomes.size))
  claim every place in 1..result.order.size {
    Int(outcomes[result.order[place - 1]]) <= Int(outcomes[result.order[place]])
  }

  var order: List<Int> = List.filled_by(outcomes.size, number => number)
  order.sort_by(number => Int(outcomes[number]))
  Tally { outcomes, order }
}

// Before the story has come to verdicts, the heaviest harvest is simply taken for the winner.
pub table by_top_wheat(outcome: Outcome) -> Outcome {
  :right or :leans_right => :right
  :wrong or :leans_wrong => :wrong
}

pub proof fn face_value_goes_by_the_top(harvest: Harvest) {
  claim if outcome_of(harvest) returns outcome {
    by_top_wheat(outcome)
      == (if harvest.is_on_top(crop.best()) { Outcome.right } else { Outcome.wrong })
  }
}

pub fn Tally.count(self, outcome: Outcome) -> Int { @outcomes.count(other => other == outcome) }

// The next trial that had this outcome, going round to the first after the last.
pub fn Tally.next(self, outcome: Outcome, after: Int) -> Int? {
  numbers = @order.filter(number => @outcomes[number] == outcome)
  numbers.first_where(number => number > after) else try numbers.first()
}

test "a tally sorts, counts and steps through its trials" {
  tally = Tally([:wrong, :right, :leans_right, :wrong, :right])
  expect tally.order == [1, 4, 2, 0, 3]
  expect Outcome.all.map(outcome => tally.count(outcome)) == [2, 1, 0, 2]
  expect tally.next(:wrong, 0) == 3 and tally.next(:wrong, 3) == 0
  expect tally.next(:leans_wrong, 0) is none
}

test "stepping visits each trial that was counted, and no other" (
  outcomes: List<Outcome>,
  wanted: Outcome,
) {
  tally = Tally(outcomes)
  var at = outcomes.size, visited = 0
  for number, outcome in outcomes {
    if outcome != wanted { continue }
    expect tally.next(wanted, at) == number
    at = number
    visited += 1
  }

  expect tally.count(wanted) == visited and (tally.next(wanted, at) is none) == (visited == 0)
}
