// The commuters' wishes, as marks and in words.
import icons { Icon }
import ../rules/wish { Kind, State }
import ../state/game
import ../words

// The picture gives the kind. An open wish has a dashed rim, and any other has a tick or a cross.
pub view Mark(kind: Kind, state: State, ...g) {
  <g class="wish-mark" data-kind={kind} data-state={state} ...>
    <circle class="bubble" r="22"/>
    <Icon name={picture(kind)} x="-14" y="-14" width="28" height="28"/>
    if state != :open {
      <g class="verdict" transform="translate(17 16)">
        <circle r="13"/>
        <path
          d={
            if state == :granted {
              "M -6 0 l 4 5 l 8 -9"
            } else {
              "M -5 -5 l 10 10 m -10 0 l 10 -10"
            }
          }
        />
      </g>
    }
  </g>
}

table picture(kind: Kind) -> icons.Drawing {
  :corner    => icons.scan
  :snack     => icons.leaf
  :chat      => icons.message_circle
  :peace     => icons.moon
  :warm_seat => icons.flame
}

// A mark that stands beside its words.
pub view Bullet(kind: Kind, state: State) {
  <svg class="wish-bullet" viewBox="-25 -25 57 57" aria-hidden="true">
    <Mark kind={kind} state={state}/>
  </svg>
}

pub view WishList() {
  <ul class="wishes" aria-label="Wishes">
    for wish in game.wishes key wish.who {
      <li id="wish-{wish.who}" class.held={game.is_held(wish.who)}>
        <Bullet kind={wish.kind} state={wish.state(game.preview)}/>
        <span>{words.explain_wish(game.preview, wish)}</span>
      </li>
    }
  </ul>
}
