// The back wall of the tavern, the doorway, and the night beyond the porch. A narrow screen crops
// it from both sides, so whatever matters is near the middle.

const stars = [
  (470, 30), (512, 58), (548, 22), (590, 46), (628, 18), (690, 62), (742, 28), (775, 54),
]

const bottles: List<(Int, Literal)> = [
  (236, "#5f8f55"), (254, "#a8552f"), (272, "#d9b45b"), (290, "#4f7590"),
]

pub view Scenery() {
  <svg viewBox="0 0 800 160" preserveAspectRatio="xMidYMax slice" aria-hidden="true">
    <defs>
      <linearGradient id="night" x2="0" y2="1">
        <stop stop-color="#131a38"/>
        <stop offset="1" stop-color="#3f4f86"/>
      </linearGradient>
      <radialGradient id="glow">
        <stop stop-color="#ffd27a" stop-opacity="0.65"/>
        <stop offset="1" stop-color="#ffd27a" stop-opacity="0"/>
      </radialGradient>
    </defs>
    <Night/>
    <TavernWall/>
    <path d="M352 160V0h96v160z" fill="#5f5750"/>
    <path
      d="M352 22h96M352 46h20m56 0h20M352 74h12m72 0h12M352 104h12m72 0h12M352 132h12m72 0h12M384 0v22m34-22v22"
      stroke="#453f3a"
      stroke-width="2"
    />
    <path d="M365 160V72a35 40 0 0 1 70 0v88z" fill="#c98f45" stroke="#3a2415" stroke-width="6"/>
    <circle cx="400" cy="92" r="48" fill="url(#glow)"/>
  </svg>
}

view TavernWall() {
  <rect width="400" height="160" fill="#b9854e"/>
  <path
    d="M0 5h400M0 118h400M8 0v160M204 0v160M204 52l-46-48M8 52L54 4"
    stroke="#4d2f19"
    stroke-width="11"
  />
  <rect y="120" width="400" height="40" fill="#6b4223"/>
  <path d="M56 160V46h16V10h68v36h16v114z" fill="#7d7268"/>
  <path
    d="M72 27h68M96 10v17m22 0v15M56 140h100M84 124v16m44-16v16m-22 0v20"
    stroke="#645a52"
    stroke-width="2"
  />
  <rect x="50" y="42" width="112" height="9" rx="2" fill="#3f2614"/>
  <path d="M72 120V84a34 26 0 0 1 68 0v36z" fill="#21130c"/>
  <rect x="50" y="118" width="112" height="7" rx="2" fill="#5f5750"/>
  <g class="fire">
    <path
      d="M106 60c4 14 22 22 20 40q-3 18-20 18t-20-18q0-11 8-19 0 8 5 9-2-17 7-30z"
      fill="#f08a2c"
    />
    <path d="M107 86c3 9 11 12 10 21q-2 11-11 11t-11-11c0-9 9-11 12-21z" fill="#ffd866"/>
  </g>
  <circle cx="106" cy="95" r="115" fill="url(#glow)" opacity="0.6"/>
  for (x, color) in bottles key x {
    <path d="M{x} 74V58l4-5v-7h4v7l4 5v16z" fill={color}/>
  }
  <path d="M314 74V58h14v16zm14-13h5v9h-5" fill="#c9c4b8"/>
  <rect x="224" y="74" width="116" height="6" rx="2" fill="#3f2614"/>
}

view Night() {
  <rect x="400" width="400" height="160" fill="url(#night)"/>
  for (x, y) in stars key x {
    <circle cx={x} cy={y} r="1.3" fill="#f4f0dc"/>
  }
  <path d="M668 24a19 19 0 1 0 16 30 16 16 0 0 1-16-30z" fill="#f7efcd"/>
  <path d="M400 118q70-44 150-16t130-8 120 4v62H400z" fill="#222c52"/>
  <path
    d="M560 108V92l13-11 13 11v16zm34 2V78l7-20 7 20v12h20l6 8v12zM716 100V86l12-10 12 10v14z"
    fill="#161d3b"
  />
  <path d="M570 94h6v6h-6zm155-6h6v6h-6z" fill="#ffd27a"/>
  <path d="M448 140h352" stroke="#2b2a3d" stroke-width="40" stroke-dasharray="6 14"/>
  <path d="M448 120h352M448 5h352M793 0v160M793 44L754 5" stroke="#37334a" stroke-width="10"/>
  <circle cx="486" cy="48" r="58" fill="url(#glow)"/>
  <path
    d="M486 10v22m-9 5l9-7 9 7-3 24h-12z"
    fill="#ffe19a"
    stroke="#231a14"
    stroke-width="2.5"
    stroke-linejoin="round"
  />
}
