// The works at dusk. Each rank adds a building, and those still to come are faint shadows.
import ../rules/ranks { Rank }

// The ground is at y = 0, and each building is drawn from its own bottom left corner.
pub view Skyline(rank: Rank) {
  <svg
    class="skyline"
    viewBox="0 -128 660 128"
    role="img"
    aria-label="Your {rank.title.lower_ascii()}"
  >
    <path class="hills" d="M-260 0Q-60 -46 90 -34T330 -44T620 -38T980 0Z"/>
    <Tree x={-14}/>
    <Tree x={82}/>
    <Tree x={672}/>
    for stage in Rank.all {
      <g class={if Int(stage) <= Int(rank) { "built" } else { "planned" }}>
        match stage {
          :shed => <Shed/>
          :shop => <Shop/>
          :pottery => <Pottery/>
          :works => <Works/>
          :manufactory => <Manufactory/>
        }
      </g>
    }
  </svg>
}

view Shed() {
  <g transform="translate(8 0)">
    <Smoke x={42} y={-54}/>
    <path class="roof" d="M39 -30v-22h6v22Z"/>
    <path class="timber" d="M0 0v-28l28 -16l28 16V0Z"/>
    <path class="roof" d="M-5 -25v-5l33 -19l33 19v5l-33 -18ZM8 0v-22h13V0Z"/>
    <Windows x={29} y={-22} columns={2} step={10}/>
  </g>
}

view Shop() {
  <g transform="translate(98 0)">
    <path class="stone" d="M0 0v-58h70V0ZM8 -66v-16h8v16Z"/>
    <path class="roof" d="M-4 -57l12 -16h54l12 16ZM51 0v-24h13V0Z"/>
    <Windows x={11} y={-51} columns={3} step={20}/>
    <path class="lit" d="M6 -6v-20h39v20Z"/>
    <Teapot x={16} y={-6} scale={0.4}/>
    <Teapot x={35} y={-6} scale={0.4}/>
    for stripe in 0..7 {
      <path
        class={if stripe % 2 == 0 { "green" } else { "white" }}
        d="M{stripe * 10} -34h10v8a5 4 0 0 1 -10 0Z"
      />
    }
  </g>
}

view Pottery() {
  <g transform="translate(176 0)">
    <Kiln x={88} scale={1.0}/>
    <path class="brick" d="M0 0v-34h70V0Z"/>
    <path class="roof" d="M-3 -33l10 -16h56l10 16Z"/>
    <Windows x={8} y={-24} columns={4} step={15}/>
  </g>
}

view Works() {
  <g transform="translate(304 0)">
    <Kiln x={34} scale={1.12}/>
    <Kiln x={92} scale={1.04}/>
    <Smoke x={146} y={-108}/>
    <path class="kiln" d="M138 0l4 -102h-2v-4h12v4h-2L154 0Z"/>
    <path class="brick" d="M0 0v-48h170V0Z"/>
    <path class="roof" d="M-3 -47l8 -12h160l8 12Z"/>
    <Windows x={9} y={-41} columns={10} rows={2} step={16}/>
  </g>
}

view Manufactory() {
  <g transform="translate(484 0)">
    <path class="brick" d="M0 0v-64h168V0Z"/>
    <path class="roof" d="M-3 -63l8 -13h158l8 13Z"/>
    <Windows x={8} y={-57} columns={10} rows={3} step={16}/>
    <path class="stone" d="M66 0v-86h-4l22 -12l22 12h-4V0Z"/>
    <path class="roof" d="M73 0v-22a11 11 0 0 1 22 0V0Z"/>
    <circle class="white" cx="84" cy="-66" r="11"/>
    <path class="roof" d="M83 -65v-9h2v7h5v2Z"/>
    <g class="gilded"><Teapot x={84} y={-96} scale={1.1}/></g>
  </g>
}

view Kiln(x: Int, scale: F64) {
  <g transform="translate({x} 0) scale({scale})">
    <Smoke x={0} y={-94}/>
    <path class="kiln" d="M-30 0C-36 -52 -8 -52 -7 -86h-2v-5h18v5h-2C8 -52 36 -52 30 0Z"/>
    <path class="roof" d="M-30 -18h60v1.5h-60ZM-26 -34h52v1.5h-52ZM-18 -50h36v1.5h-36Z"/>
    <path class="lit" d="M-2 0v-8a5 5 0 0 1 10 0V0Z"/>
  </g>
}

view Windows(x: Int, y: Int, columns: Int, step: Int, rows: Int = 1) {
  for at in 0..rows * columns {
    <rect
      class="lit"
      x={x + at % columns * step}
      y={y + at / columns * 19}
      width="8"
      height="11"
      rx="1"
    />
  }
}

view Smoke(x: Int, y: Int) {
  for puff in 0..3 {
    <circle class="smoke" cx={x} cy={y} r="5" style.animation-delay="{-2 * puff}s"/>
  }
}

view Tree(x: Int) {
  <path class="tree" d="M{x} 0v-12c-20 -2 -12 -22 -8 -24c2 -16 18 -16 20 0c4 2 12 22 -9 24V0Z"/>
}

view Teapot(x: Int, y: Int, scale: F64) {
  <g class="teapot" transform="translate({x} {y}) scale({scale})">
    <path d="M-6 0C-16 -6 -12 -18 -3 -20a3.4 3.4 0 1 1 6 0C12 -18 16 -6 6 0Z"/>
    <path d="M-9 -4C-19 -6 -15 -14 -21 -18C-12 -18 -15 -11 -9 -11ZM9 -15C22 -23 23 -4 9 -3V-6C19 -7 18 -18 10 -12Z"/>
  </g>
}
