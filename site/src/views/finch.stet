// The birds. Each is drawn facing right, with its feet at the origin.
import colors { Color }

// A grown finch wears its song: its wing has a bar in the color of each syllable.
pub view Finch(bars: List<Color>, is_old: Bool, is_singing: Bool) {
  <path class="legs" d="M-4 0L-3-10M5 0L4-10"/>
  <g class="body" class.old={is_old} class.singing={is_singing}>
    <path d="M-14-20L-40-6L-36 0L-8-11Z" fill="#3d3a3c"/>
    <path d="M-33-9L-30-3M-27-12L-24-5" stroke="#fff" stroke-width="2"/>
    <path class="coat" d="M-21-14Q-12-32-3-39C-2-57 24-57 24-39Q27-8-1-7Q-13-7-21-14Z"/>
    <path d="M-12-9Q14-12 23-29Q21-7-1-7Z" fill="#fffaf0"/>
    <path d="M7-30Q-8-38-26-12Q4-8 7-30Z" fill="#3f4646"/>
    for i, bar in bars key i {
      <path
        class="bar"
        d="M-17-18l2 3.5"
        stroke="{bar}"
        transform="translate({F64(i) * 22.0 / F64(bars.size)} {F64(i) * -12.0 / F64(bars.size)})"
      />
    }
    <circle cx="11" cy="-37.5" r="5.6" fill="#e8873a"/>
    if is_old {
      <path
        d="M11-48Q16-51 20-48"
        fill="none"
        stroke="#fff"
        stroke-width="2.4"
        stroke-linecap="round"
      />
    }
    <g transform="translate(22 -41)" fill="#dd4524"><Face is_singing={is_singing}/></g>
  </g>
}

pub view Chick(plumpness: Int, is_singing: Bool) {
  <g class="body" class.singing={is_singing}>
    <path
      d="M0-36L-4-44M2-36L3-46M4-36L9-43"
      stroke="#dba94a"
      stroke-width="2"
      stroke-linecap="round"
    />
    <ellipse cy="-20" rx={12 + plumpness} ry="18" fill="#f8d477" stroke="#dba94a"/>
    <path d="M0-19Q-10-24-14-12Q-2-8 0-19Z" fill="#e5b555"/>
    <g transform="translate({9 + plumpness} -24)" fill="#5b4a3f"><Face is_singing={is_singing}/></g>
  </g>
  <path d="M-26-11Q0-5 26-11Q23 6 0 6T-26-11Z" fill="#ad7d45"/>
  <path
    d="M-28-9L-4-2M-18 1L10-6M-2 3L28-8M8-3L20 0"
    stroke="#e0bc7c"
    stroke-width="1.6"
    stroke-linecap="round"
  />
}

view Face(is_singing: Bool) {
  gape = if is_singing { 20 } else { 0 }

  <circle cx="-6.5" cy="-3" r="2.4" fill="#221d1a"/>
  <circle cx="-5.8" cy="-3.8" r="0.8" fill="#fff"/>
  <path d="M-1-5Q7-4 11 1H-1Z" transform="rotate({-gape})"/>
  <path d="M-1 0.5H10Q6 5-1 5Z" transform="rotate({gape})"/>
}
