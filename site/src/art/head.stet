// Heads, seen from above, with the snout to the east.
import ../rules/species { Species }

pub type Mood = calm | worried | walking | reading | yawning | dozing

pub view Head(species: Species, mood: Mood) {
  <g class="head">
    <Collar/>
    <Headgear species={species}/>
    <path class="skin" d={skull(species)}/>
    <Features species={species}/>
    <Eyes is_shut={mood is :yawning | :dozing}/>
    match mood {
      :yawning => {
        <g class="yawn">
          <ellipse class="mouth" cx="24" rx="14" ry="13"/>
          <ellipse class="tongue" cx="31" rx="6" ry="8"/>
        </g>
      }
      :worried => <path class="line" d="M -15 -5 l 3 -16 M -15 5 l 3 16 M 27 -8 q -7 8 0 16"/>
      else => <path class="line" d="M 22 -8 q 8 8 0 16"/>
    }
    if mood == :dozing { <circle class="snore" cx="44" cy="12" r="13"/> }
  </g>
  if mood == :reading { <Newspaper/> }
}

table skull(species: Species) -> Literal {
  :tyrannosaurus   => "M -24 0 C -24 -34 6 -28 16 -22 Q 42 -24 42 0 Q 42 24 16 22 C 6 28 -24 34 -24 0 Z"
  :pteranodon      => "M -22 0 C -22 -30 10 -28 22 -14 L 68 0 L 22 14 C 10 28 -22 30 -22 0 Z"
  :parasaurolophus => "M -22 0 C -22 -30 8 -28 18 -16 C 48 -28 48 28 18 16 C 8 28 -22 30 -22 0 Z"
  :velociraptor or :gallimimus or :triceratops => "M -22 0 C -22 -34 18 -28 38 -8 Q 46 0 38 8 C 18 28 -22 34 -22 0 Z"
  _                => "M -22 0 C -22 -36 38 -28 38 0 C 38 28 -22 36 -22 0 Z"
}

// Everyone is dressed for the office.
view Collar() {
  <path class="tie" d="M -28 8 l -4 14 l 3 18 l 9 5 l 5 -10 l -7 -16 z"/>
  <rect class="collar" x="-33" y="-19" width="16" height="38" rx="5"/>
}

// Whatever is behind the skull.
view Headgear(species: Species) {
  match species {
    :triceratops => {
      <path
        class="horn"
        d="M -2 -44 l -6 -12 l -8 12 l -14 -4 l 0 14 l -14 4 l 6 12 l -12 10 l 8 8 l -8 8 l 12 10 l -6 12 l 14 4 l 0 14 l 14 -4 l 8 12 l 6 -12 z"
      />
      <path class="trim" d="M 10 -22 C 10 -56 -42 -52 -42 0 C -42 52 10 56 10 22 Z"/>
    }
    :ankylosaurus => <path
      class="horn"
      d="M -18 -12 l -8 -24 l 26 12 z M -18 12 l -8 24 l 26 -12 z"
    />
    :pachycephalosaurus => <path
      class="horn"
      d="M 0 -24 l -8 -14 l -8 8 l -14 -4 l 0 12 l -14 4 l 6 10 l -10 8 l 10 8 l -6 10 l 14 4 l 0 12 l 14 -4 l 8 8 l 8 -14 z"
    />
    else => {}
  }
}

// Whatever is on top of it.
view Features(species: Species) {
  match species {
    :triceratops => <path
      class="horn"
      d="M -14 -18 Q 4 -42 30 -38 Q 8 -32 -2 -18 Z M -14 18 Q 4 42 30 38 Q 8 32 -2 18 Z M 34 -5 L 54 0 L 34 5 Z"
    />
    :parasaurolophus => <path class="trim" d="M -8 -5 L -76 -11 C -92 -10 -92 10 -76 11 L -8 5 Z"/>
    :pteranodon => <path
      class="trim"
      d="M -8 -7 L -64 0 L -8 7 Z M 32 -11 L 68 0 L 32 11 Q 37 0 32 -11 Z"
    />
    :pachycephalosaurus => <ellipse class="trim" cx="-17" rx="19" ry="23"/>
    :tyrannosaurus => <path
      class="horn"
      d="M 20 -22 l 6 -7 l 2 8 l 8 -4 l -1 8 l 9 0 l -4 8 z M 20 22 l 6 7 l 2 -8 l 8 4 l -1 -8 l 9 0 l -4 -8 z"
    />
    :brachiosaurus | :compsognathus => {
      <ellipse class="hat" cx="-17" rx="16" ry="22"/>
      <circle class="hat crown" cx="-21" r="14"/>
    }
    :diplodocus | :stegosaurus => <path
      class="glasses"
      d="M -9 -12 a 12 12 0 1 0 24 0 a 12 12 0 1 0 -24 0 M -9 12 a 12 12 0 1 0 24 0 a 12 12 0 1 0 -24 0"
    />
    else => {}
  }
}

view Eyes(is_shut: Bool) {
  if is_shut {
    <path class="line" d="M 0 -19 q 8 7 0 14 M 0 19 q 8 -7 0 -14"/>
  } else {
    <g class="eyes">
      for y in [-12, 12] { <circle class="eye" cx="3" cy={y} r="9"/> }
      <g class="pupils">
        for y in [-11, 11] { <circle cx="6" cy={y} r="4.4"/> }
      </g>
    </g>
  }
}

view Newspaper() {
  <g class="newspaper">
    <path class="paper" d="M 16 -44 L 22 0 L 16 44 L 58 44 L 64 0 L 58 -44 Z M 22 0 H 64"/>
    <path class="headline" d="M 26 -38 l 4 32"/>
    <path
      class="print"
      d="M 36 -38 l 4 32 M 43 -38 l 4 32 M 50 -38 l 4 32 M 29 6 l -4 32 M 36 6 l -2 13 M 43 6 l -2 13 M 50 6 l -2 13 M 56 6 l -4 32"
    />
    <circle class="comet" cx="40" cy="30" r="6"/>
  </g>
}
