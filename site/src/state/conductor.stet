// Chooses what the conductor says while the player is planning. The sentences are in words.stet.
import ../words
import ./game

// `trouble_elsewhere` is the stretch that the words are about, if it isn't the one that's showing.
pub data Advice { text: Text, is_trouble: Bool = false, trouble_elsewhere: Int? = none }

pub live advice = advise()

// The conductor says just the first of these that applies.
fn advise() -> Advice {
  // 1. Why the chosen commuter can't sit down where it's held.
  if game.hand is some(hand) and game.refusal is some(refusal) {
    return Advice { text: words.explain_refusal(game.plan, hand.who, refusal), is_trouble: true }
  }

  // 2. What a hint has just done. One that solves the train is only explained if it moved somebody,
  // or can't promise every wish.
  if game.fresh_hint is some(hint) and not (game.is_solved and hint.prospect == :grantable) {
    return Advice { text: words.explain_hint(hint, has_solved: game.is_solved) }
  }

  // 3. Who is boxed in, on the stretch that's showing or else the nearest to it.
  if game.blockages.min_by(it => (game.stretch_of(it) - game.stretch).abs()) is some(blockage) {
    stretch = game.stretch_of(blockage)
    return Advice {
      text: words.explain_blockage(game.preview, blockage),
      is_trouble: true,
      trouble_elsewhere: if stretch != game.stretch { stretch } else { none },
    }
  }

  // 4. That the train can leave, or else who is chosen, or else how many are waiting. The chosen
  // commuter's wish is told too, unless it was a hint that chose it.
  news = if game.is_solved {
    words.all_aboard
  } else if game.hand is some(hand) {
    words.introduce(game.plan.passengers[hand.who])
  } else {
    words.count_waiting(game.plan)
  }

  if game.hand is some(hand)
      and not hand.is_chosen_by_hint
      and game.wish_of(hand.who) is some(wish) {
    return Advice { text: "{news} {words.explain_wish(game.preview, wish)}" }
  }

  Advice { text: news }
}
