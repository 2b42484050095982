// The robots. Each is drawn standing with its feet at the origin, and then tipped over.
import ../rules/schedule { Team }
import ./crest { emblem }

// `fallen` runs from 0 when it's on its feet to 1 when it's flat on the grass.
pub view Player(team: Team, fallen: F64, is_champion: Bool) {
  <g class="robot team-{team}" class.champion={is_champion}>
    <ellipse class="shadow" cy="1" rx={20.0 + 24.0 * fallen} ry="4"/>
    <Tipped fallen={fallen} side={if team % 2 == 0 { 1.0 } else { -1.0 }}>
      <Legs/>
      <path
        class="limb"
        d={
          if is_champion {
            "M-14-46l-11-10 3-16M14-46l11-10-3-16"
          } else {
            "M-14-46l-8 7v11M14-46l9 5 5-9"
          }
        }
      />
      <rect class="shirt" x="-15" y="-51" width="30" height="29" rx="6"/>
      <path class="emblem" d={emblem(team)} transform="translate(-10 -46)"/>
      <path class="aerial" d="M0-74v-8"/>
      <circle class="shirt" cy="-84" r="3"/>
      <rect class="metal" x="-14" y="-76" width="28" height="23" rx={[4, 11, 7][team % 3]}/>
      <Face is_dazed={fallen > 0.0}/>
      if is_champion { <Trophy/> }
    </Tipped>
  </g>
}

pub view Scorekeeper(is_up: Bool) {
  <g class="robot">
    if is_up {
      <ellipse class="shadow" cy="1" rx="24" ry="4"/>
    } else {
      <path class="oil" d="M-46 1c0-6 20-6 34-6s30-2 44 0 24 3 22 7-22 3-40 4-60 2-60-5z"/>
    }
    <Tipped fallen={if is_up { 0.0 } else { 1.0 }} side={-1.0}>
      <Legs/>
      <path class="limb" d="M-17-46l-6 7v10M17-46l10-4 3-11"/>
      <rect class="metal" x="-18" y="-52" width="36" height="31" rx="4"/>
      <path class="aerial" d="M-12-43h24"/>
      <path class="paper" d="M-9-43h18c0 12 3 18 8 27l-4-1-2 4-4-2-3 3-3-3c-6-8-10-16-10-28z"/>
      <path class="print" d="M-5-38h10M-4-33h10M-2-28h10M1-23h9"/>
      <rect class="metal" x="-15" y="-76" width="30" height="22" rx="5"/>
      <path class="cap" d="M-15-74c0-12 30-12 30 0h8v3h-38z"/>
      <Face is_dazed={not is_up}/>
    </Tipped>
  </g>
}

// A robot that lies down is moved over and up, to stay on its own patch of grass.
view Tipped(fallen: F64, side: F64, children: view()) {
  <g
    class="body"
    class.dazed={fallen > 0.0}
    style.translate="{-42.0 * fallen * side}px {-15.0 * fallen * fallen}px"
    style.rotate="{90.0 * fallen * side}deg"
  >
    children()
  </g>
}

view Legs() {
  <path class="limb" d="M-7-23v19"/>
  <rect class="boot" x="-14" y="-6" width="12" height="6" rx="3"/>
  <g class="kicking">
    <path class="limb" d="M7-23v19"/>
    <rect class="boot" x="2" y="-6" width="12" height="6" rx="3"/>
  </g>
}

view Face(is_dazed: Bool) {
  <rect class="visor" x="-11" y="-70" width="22" height="12" rx="5"/>
  if is_dazed {
    <path class="eyes" d="M-7.5-66.5l5 5m0-5l-5 5M2.5-66.5l5 5m0-5l-5 5"/>
  } else {
    <path class="eyes awake" d="M-8-62.5q3-6 6 0M2-62.5q3-6 6 0"/>
  }
}

view Trophy() {
  <g class="trophy" transform="translate(22 -72)">
    <path d="M-8-24h16c0 10-3 13-6 14v6h4v4h-12v-4h4v-6c-3-1-6-4-6-14z"/>
    <path class="handles" d="M-8-21c-7 0-5 8 2 8M8-21c7 0 5 8-2 8"/>
  </g>
}
