// A face, drawn around the origin.

pub table Mood | brows: Str                         | mouth: Str {
  calm         | "M-15-13q5-4 10-1M15-13q-5-4-10-1" | "M-6 13q6 4 12 0"
  happy        | "M-15-14q5-5 10-2M15-14q-5-5-10-2" | "M-9 11q9 11 18 0"
  smitten      | "M-15-12q5-5 10-4M15-12q-5-5-10-4" | "M-8 12q8 9 16 0"
  sly          | "M-15-15q5-4 10 0M15-12l-11 3"     | "M-7 14q9 3 15-5"
  angry        | "M-16-14l12 6M16-14l-12 6"         | "M-7 16q7-5 14 0"
  sad          | "M-16-9l11-5M16-9l-11-5"           | "M-6 17q6-6 12 0"
  shocked      | "M-15-16q5-5 10-2M15-16q-5-5-10-2" | "M-3 15a3 4 0 1 0 6 0a3 4 0 1 0-6 0"
}

pub const heart = "M0 7C-12-1-7-10 0-4C7-10 12-1 0 7Z"

// `gaze` is -1 for the left, 0 for the audience and 1 for the right.
pub view Face(mood: Mood, gaze: Int, is_singing: Bool) {
  for side in [-1, 1] {
    <ellipse cx={side * 16} cy="8" rx="5" ry="3.5" fill="#e9808a" opacity="0.6" stroke="none"/>
    if mood == :smitten {
      <path d={heart} transform="translate({side * 9} -2)" fill="#d62f4b" stroke-width="1"/>
    } else {
      <ellipse cx={side * 9} cy="-2" rx="5.5" ry="6.5" fill="#fff" stroke-width="1.3"/>
      <circle
        cx={side * 9 + gaze * 2}
        cy={if mood == :shocked { -4 } else { -1 }}
        r="2.8"
        fill="#2b1d2a"
        stroke="none"
      />
    }
  }
  <path d={mood.brows} fill="none"/>
  if is_singing {
    <g class="open-mouth">
      <ellipse cy="17" rx="6.5" ry="8.5" fill="#5d1226" stroke-width="1.5"/>
      <ellipse cy="21" rx="4" ry="3" fill="#ee7183" stroke="none"/>
    </g>
  } else {
    <path d={mood.mouth} fill="none"/>
  }
}
