// The boat in the berth, from above and from ahead. Both drawings are laid out in meters.
import ./berths { Berth, Boat }
import ./measures { Margin }

pub view Sketch(boat: Boat, berth: Berth, margin: Margin) {
  <div class="sketch" aria-hidden="true">
    <FromAbove boat={boat} berth={berth}/>
    <FromAhead boat={boat} berth={berth} margin={margin}/>
  </div>
}

// Where a boat's side is when it lies in the middle of the berth.
fn inset(boat: Boat, berth: Berth) -> F64 { F64((berth.width - boat.beam).units) / 200 }

view FromAbove(boat: Boat, berth: Berth) {
  <svg class="above" viewBox="-0.4 -0.4 {berth.length + 0.4} {berth.width + 0.8}">
    <rect class="pontoon" x="-0.4" y="-0.4" width="100%" height="100%"/>
    <rect class="water" width="{berth.length}" height="{berth.width}"/>
    <g class="boat" transform="translate(0 {inset(boat, berth)}) scale({boat.length} {boat.beam})">
      <path d="M0 .5 C.15 .12 .38 0 .6 0 Q.85 0 1 .15 V.85 Q.85 1 .6 1 C.38 1 .15 .88 0 .5 Z"/>
      <path d="M.28 .4 Q.42 .24 .68 .24 V.76 Q.42 .76 .28 .6 Z M.73 .3 H.94 V.7 H.73 Z M.38 .5 H.8"/>
    </g>
  </svg>
}

view FromAhead(boat: Boat, berth: Berth, margin: Margin) {
  <svg class="ahead" viewBox="0 -1.6 {berth.width} {berth.depth + 2}">
    <rect class="water" width="{berth.width}" height="{berth.depth}"/>
    <rect class="margin" y="{berth.depth - margin}" width="{berth.width}" height="{margin}"/>
    <rect class="seabed" y="{berth.depth}" width="{berth.width}" height="0.4"/>
    <g transform="translate({inset(boat, berth)} 0) scale({boat.beam} 1)">
      <path d="M.05 0 L0 -.7 H1 L.95 0 M.27 -.7 L.32 -1.05 H.68 L.73 -.7 M.5 -1.05 V-1.6"/>
      <path
        class="keel"
        transform="scale(1 {boat.draft})"
        d="M.05 0 Q.12 .3 .46 .38 L.48 1 H.52 L.54 .38 Q.88 .3 .95 0"
      />
    </g>
  </svg>
}
