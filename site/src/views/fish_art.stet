// Pictures of fish. Each faces right, and is 60 units long with its middle at the origin.
import ../rules/species { Shape }

pub const drawn_length = 60.0

const colors: [Literal] = [
  "#e8836b", "#c99a45", "#a9a04a", "#8d7bb0", "#b7c3cc", "#d17ba0", "#6fae7c",
]

table body(shape: Shape) -> Str {
  :sleek => "M30 1Q22-8 4-8T-22-2V2Q-10 8 6 8T30 1Z"
  :deep  => "M28 1Q20-11 3-11T-21-2V2Q-12 11 4 11T28 1Z"
  :long  => "M30 0Q28-5 18-4C6-3 2 2-8 0S-22-5-30 1C-20-1-16 6-6 6S8 3 18 3Q28 4 30 0Z"
  :squat => "M30 3Q27-8 12-8T-22-1V3Q-4 7 14 7Q28 7 30 3Z"
}

table fins(shape: Shape) -> Str {
  :sleek => "M-20 0L-30-8L-27 0L-30 8ZM8-7L0-13L-5-6ZM-8 5L-14 10L-15 3ZM5 7L-1 12L-1 6Z"
  :deep  => "M-19 0L-30-10L-25 0L-30 10ZM7-10L-2-16L-7-8ZM-7 8L-14 13L-15 4ZM7 10L0 15L0 9Z"
  :long  => "M4-1Q-4-3-10-4T-30 1Q-20 6-8 8Z"
  :squat => "M-20 1L-29-7Q-31 1-29 8ZM10-7L2-14L-12-3ZM16 6L8 13L5 6ZM-6 5L-13 10L-15 3Z"
}

// `index` is the species' place in the design, which gives it its color.
pub view Fish(shape: Shape, index: Size) {
  <g fill={colors[index % colors.size]} stroke="#1d3338" stroke-width="0.9" stroke-linejoin="round">
    <path d={fins(shape)}/>
    <path d={body(shape)}/>
    if shape != :long {
      <path d="M17-4Q14 0 17 5" fill="none" opacity="0.5"/>
      <path
        d="M11 3Q0 5-14 1.5"
        fill="none"
        stroke="white"
        stroke-width="2"
        stroke-linecap="round"
        opacity="0.45"
      />
    }
    <circle cx="23" cy="-1.2" r="1.4" fill="#1d3338" stroke="white" stroke-width="0.6"/>
  </g>
}

pub view Portrait(shape: Shape, index: Size, width: Int = 34) {
  <svg
    viewBox="-32 -17 64 34"
    style.width="{width}px"
    style.height="auto"
    style.flex="none"
    aria-hidden="true"
  >
    <Fish shape={shape} index={index}/>
  </svg>
}
