// What a departure earns, and the best that each puzzle has had.
import ./access { is_a_solution }
import ./plan { Plan }
import ./service { Train }
import ./wish { Wish, are_all, grants_all }

pub type Stars = Int where 0 <= it <= 3

pub fn earned(plan: Plan, wishes: [Wish], is_hinted: Bool) -> Stars {
  claim (result >= 1) == is_a_solution(plan)
  claim (result >= 2) == (is_a_solution(plan) and not is_hinted)
  claim (result == 3) == (result >= 2 and are_all(wishes, :granted, plan))

  if not access.is_solved(plan) { return 0 }
  if is_hinted { return 1 }
  if grants_all(plan, wishes) { 3 } else { 2 }
}

// `awards` has a train once for each star of its best.
pub fn best(awards: [Train], train: Train) -> Stars { min(awards.count(it => it == train), 3) }

pub fn total(awards: [Train]) -> Int {
  var counts = Map<Train, Int>()
  for train in awards { counts.get_or_insert(train, 0) += 1 }
  counts.values().sum(count => min(count, 3))
}

pub fn award(edit awards: List<Train>, train: Train, stars: Stars) {
  claim best(awards, train) == max(best(old awards, train), stars)

  // No other puzzle gains or loses by it.
  claim every other: Train {
    other == train or best(awards, other) == best(old awards, other)
  }

  while best(awards, train) < stars { awards.push(train) }
}

test "a puzzle keeps its best, whatever comes after" {
  (today, tomorrow) = (Train { service: :dawn, day: 1 }, Train { service: :dawn, day: 2 })
  var awards: List<Train> = [tomorrow]
  for (stars, kept) in [(0, 0), (2, 2), (1, 2), (2, 2), (3, 3), (1, 3)] {
    award(edit awards, today, stars)
    expect best(awards, today) == kept and best(awards, tomorrow) == 1 and total(awards) == kept + 1
  }
}
