// Hands out a train's wishes. They're chosen from what its own solution grants, so they can all be
// granted together.
import random { Rng }
import ./plan { Plan }
import ./search
import ./wish { Kind, Wish, are_all }

// Each wish is from a different commuter and makes sense for its ride, and no two name each other.
pub spec fn are_proper(wishes: [Wish], plan: Plan) -> Bool {
  every i, one in wishes {
    is_fitting(one, plan) and every j, other in wishes { i == j or not conflict(one, other) }
  }
}

fn is_fitting(wish: Wish, plan: Plan) -> Bool {
  whom = wish.named else return true
  (ours, theirs) = (plan.passengers[wish.who].ride, plan.passengers[whom].ride)
  if wish.kind == :warm_seat { return theirs.leaves == ours.boards }
  whom != wish.who and ours.meets(theirs)
}

fn conflict(one: Wish, other: Wish) -> Bool {
  one.who == other.who or (one.named == other.who and other.named == one.who)
}

pub fn choose(solution: Plan, count: Int, edit rng: Rng) -> List<Wish> {
  claim are_all(result, :granted, solution) and are_proper(result, solution)

  var chosen = List<Wish>(), left = granted_by(solution)
  for _ in 0..count {
    invariant are_all(chosen, :granted, solution) and are_proper(chosen, solution)
    invariant every wish in left {
      wish.has_state(:granted, solution)
        and is_fitting(wish, solution)
        and every other in chosen { not conflict(wish, other) }
    }

    // Each kind gets the same chance, though there are many more ways to have peace than a snack.
    var kinds = Kind.all.map(it => it)
    rng.shuffle(edit kinds)
    rng.shuffle(edit left)
    left.sort_by(it => kinds.find(it.kind) else panic("every kind is listed"))

    // One wish that can be missed is enough to make a third star worth having.
    at = if chosen.is_empty() { left.find_where(it => can_be_missed(it, solution)) } else { none }
    wish = left.get(at else 0) else break
    chosen.push(wish)
    left = left.filter(it => not conflict(it, wish))
  }

  chosen.sorted_by(it => it.who)
}

fn granted_by(solution: Plan) -> List<Wish> {
  claim every wish in result {
    wish.has_state(:granted, solution) and is_fitting(wish, solution)
  }

  var all = List<Wish>()
  for who in 0..solution.passengers.size {
    for kind in Kind.all {
      if kind.names_someone() {
        for named in 0..solution.passengers.size { all.push(Wish { who, kind, named }) }
      } else {
        all.push(Wish { who, kind })
      }
    }
  }

  all.filter(it => is_fitting(it, solution) and it.state(solution) == :granted)
}

const most_reseated = 4

// Whether some solution misses the wish, if only the wisher and the few who board nearest to it may
// move. That's a small search, so it can run to its end. A limit would make a puzzle's wishes
// depend on the order in which the search tries seats.
fn can_be_missed(wish: Wish, solution: Plan) -> Bool {
  var plan = copy solution
  nearest =
    List.filled_by(plan.passengers.size, who => who).sorted_by(who => (who - wish.who).abs())
  for who in nearest[..min(most_reseated, nearest.size)] { plan.unseat(who) }
  search.finish(plan, Int.max_value(), wishes: [wish], wanted: :missed) is :found(_)
}
