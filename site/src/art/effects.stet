// What fills the air during a scene.
import ../rules/deeds { Deed }
import ../rules/scene { Event }
import ./face { heart }

table Effect | shape: Str                                 | color: Literal {
  hearts     | heart                                      | "#ff7d96"
  notes      | "M1 4a4 3 0 1 1-1-2V-10q7 1 6 7q-2-3-5-3Z" | "#ffe08e"
  sparkles   | "M0-8Q1-1 8 0Q1 1 0 8Q-1 1-8 0Q-1-1 0-8Z"  | "#ffd35c"
  rice       | "M-6-3q2-4 5-3q-2 4-5 3ZM2 2q4-1 5 3q-4 1-5-3ZM-6 5q3 1 2 5q-3-1-2-5Z" | "#fffaf0"
  lightning  | "M2-10L-5 1H-1L-3 10L5-2H1Z"               | "#fff06a"
  fumes      | "M0-8Q9 5 0 6Q-9 5 0-8Z"                   | "#b6e84c"
  bubbles    | "M0-7a7 7 0 1 0 .1 0ZM1-5a5.5 5.5 0 1 1-.1 0Z" | "#d8f6ff"
}

table effect_of(event: Event) -> Effect? {
  :overture                                         => :hearts
  :explanation(_, :enchantment) or :finale          => :sparkles
  :deed(scheme)                                     => effect_of_deed(scheme.deed)
  :intermezzo                                       => :notes
  :homecoming(_, _)                                 => :bubbles
  :borrowing(_) or :explanation(_, _) or :prompt(_) => none
}

table effect_of_deed(deed: Deed) -> Effect? {
  :serenade(_) or :rally          => :notes
  :bewitch(_)                     => :hearts
  :wed(_)                         => :rice
  :insult(_) or :duel(_) or :haunt(_) or :usurp(_) => :lightning
  :poison(_)                      => :fumes
  :crown or :escape or :rescue(_) => :sparkles
  :fetch(_) or :steal(_, _) or :kneel(_) or :denounce(_) => none
}

// These arch over the leads, and keep clear of their faces.
const places = [
  (305, 250), (300, 165), (355, 108), (420, 84), (480, 128), (540, 80), (606, 104), (660, 160),
  (662, 255),
]

pub view Effects(event: Event) {
  effect = effect_of(event) else return

  for i, (x, y) in places key i {
    <g transform="translate({x} {y}) scale({1.5 + F64(i % 3) * 0.5}) rotate({(i - 4) * 6})">
      <path class="mote" d={effect.shape} fill={effect.color} style.animation-delay="{-i * 370}ms"/>
    </g>
  }
}
