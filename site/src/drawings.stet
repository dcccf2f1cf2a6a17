// The manual's line drawings. Each grinder's barrel is cut away, and shows meat in it for as long
// as the grinder has carryover. The numbers match the rows of the key that's drawn beneath.
import ../../src/state { Model }

pub view GrinderDrawing(model: Model, has_meat: Bool = false, has_callouts: Bool = false) {
  state = if has_meat { "with meat in it" } else { "empty" }

  <svg
    class="drawing"
    class.has-meat={has_meat}
    class.has-callouts={has_callouts}
    viewBox="0 0 400 250"
    role="img"
    aria-label="{model.label}, {state}"
  >
    match model {
      :bench => <BenchGrinder/>
      :mixer => <MixerGrinder/>
      :hand => <HandGrinder/>
    }
  </svg>
}

view BenchGrinder() {
  <g>
    <Ground/>
    // The motor housing, with its feet, vents and switches.
    <path class="solid" d="M56 220h20v10h-20zM136 220h20v10h-20z"/>
    <path class="solid" d="M42 220v-94q0-20 20-20h92q16 0 16 16v98z"/>
    <path
      class="fine"
      d="M42 208h128M58 128h46M58 136h46M58 144h46M58 152h46M58 160h46M58 178h46v16h-46zM64 186h34M160 110v98"
    />
    <rect x="120" y="126" width="28" height="52" rx="4"/>
    <circle cx="134" cy="141" r="7"/>
    <circle class="inked" cx="134" cy="163" r="7"/>
    <path class="solid" d="M170 130h12v56h-12z"/>
    // The pusher, the throat and the feed tray.
    <path class="solid" d="M209 62v-26q7-4 5-10a9 9 0 1 1 10 0q-2 6 5 10v26z"/>
    <path class="solid" d="M202 82h34v56h-34z"/>
    <path class="meat" d="M208 82h22v58h-22z"/>
    <path class="solid" d="M112 60h172l-12 22h-148z"/>
    <path class="fine" d="M115 66h166"/>
    <Head x={182} y={158}/>
    <path class="solid" d="M298 206h84q-4 24-26 24h-32q-22 0-26-24z"/>
    <Callout number={1} x={84} y={36} to_x={140} to_y={73}/>
    <Callout number={2} x={216} y={210} to_x={240} to_y={160}/>
    <Callout number={3} x={350} y={100} to_x={311} to_y={143}/>
  </g>
}

view MixerGrinder() {
  <g>
    <Ground/>
    // The legs and casters, and the cabinet.
    <path class="solid" d="M66 186h9v28h-9zM185 186h9v28h-9z"/>
    <circle class="solid" cx="70" cy="221" r="9"/>
    <circle class="solid" cx="190" cy="221" r="9"/>
    <path class="fine" d="M70 212v9M190 212v9M75 200h110"/>
    <path class="solid" d="M54 112h152v74h-152z"/>
    <path class="fine" d="M66 124h84v50h-84zM76 136h44M76 144h44M76 152h44M76 160h44M140 142v14"/>
    <circle cx="178" cy="136" r="6"/>
    <circle class="inked" cx="178" cy="158" r="8"/>
    // The hopper, cut away to show its paddles, and its open lid.
    <path class="solid" d="M48 44h184v48q0 20-20 20h-164z"/>
    <path class="meat" d="M58 58h164v32q0 14-14 14h-150z"/>
    <path class="solid" d="M38 77h184v7h-184z"/>
    for x in [78, 138, 198] {
      <path class="solid" transform="translate({x} 80)" d="M-2-3v-9h-9v-6h22v6h-9v9z"/>
    }
    for x in [108, 168] {
      <path class="solid" transform="translate({x} 81)" d="M-2 3v9h-9v6h22v-6h-9v-9z"/>
    }
    <path class="solid" d="M44 39h192v6h-192zM48 39l180-28-1-6-180 28z"/>
    <circle class="solid" cx="48" cy="38" r="5"/>
    <Head x={206} y={146}/>
    <path class="solid" d="M310 200h80l-6 30h-68z"/>
    <path class="fine" d="M311 206h78M340 214h20"/>
    <Callout number={1} x={276} y={44} to_x={213} to_y={92}/>
    <Callout number={2} x={242} y={204} to_x={264} to_y={148}/>
    <Callout number={3} x={368} y={86} to_x={335} to_y={131}/>
  </g>
}

view HandGrinder() {
  <g>
    // The edge of the block, and the clamp.
    <path class="solid" d="M176 182h206v20h-206z"/>
    <path class="fine" d="M226 189q30-3 60 0t80 0M240 196q40 2 70 0t56 0"/>
    <path class="solid" d="M196 202h24v4h-24zM204 206h8v30h-8zM190 236h36v7h-36z"/>
    <path class="solid" d="M178 134h26q-4 34 22 40v8h-56v32h52v10h-56q-8 0-8-8v-38q22-10 20-44z"/>
    // The funnel.
    <path class="solid" d="M124 36h98q-28 18-30 58h-38q-2-40-30-58z"/>
    <path class="meat" d="M144 46h58q-15 18-16 50h-26q-1-32-16-50z"/>
    <rect class="solid" x="119" y="29" width="108" height="7" rx="3"/>
    // The crank.
    <path class="solid" d="M106 107h30v10h-30zM98 100h8v24h-8z"/>
    <path class="solid" d="M112 100h12v20c0 34-22 40-22 84h-10c0-46 20-54 20-84z"/>
    <path class="solid" d="M92 192q-14 0-32-5q-22-4-22 10t22 10q18-5 32-5z"/>
    <path class="fine" d="M48 194q12-2 26 1M48 201q12 1 22-1M84 192v10"/>
    <Head x={136} y={112}/>
    <path class="solid" d="M254 160h84q-4 22-26 22h-32q-22 0-26-22z"/>
    <Callout number={1} x={84} y={50} to_x={168} to_y={62}/>
    <Callout number={2} x={140} y={164} to_x={176} to_y={114}/>
    <Callout number={3} x={310} y={54} to_x={265} to_y={97}/>
  </g>
}

// The barrel, worm, ring and plate, which every model has. (x, y) is the driven end of the worm.
view Head(x: Int, y: Int) {
  <g transform="translate({x} {y})">
    <rect class="solid" x="0" y="-22" width="112" height="44" rx="4"/>
    <rect class="meat" x="6" y="-16" width="104" height="32"/>
    <Worm/>
    <path class="solid" d="M114-34h8v68h-8z"/>
    <rect class="solid" x="110" y="-28" width="16" height="56" rx="3"/>
    <path class="fine" d="M110-20h16M110-11h16M110 0h16M110 11h16M110 20h16"/>
    <path class="solid" d="M126-20h5v40h-5z"/>
    <path class="mince" d="M134-14q36 0 38 56M134-5q27 0 28 44M134 4q18 0 19 39M134 13q9 0 10 26"/>
  </g>
}

view Worm() {
  <g>
    <path class="solid" d="M0-5h110v10h-110z"/>
    for x in [9, 28, 46, 63, 78, 92] {
      <path class="solid" transform="translate({x} 0)" d="M0-16c6 0 5 32 12 32h4c-7 0-6-32-12-32z"/>
    }
  </g>
}

view Ground() {
  <g>
    <path d="M16 230h376"/>
    for step in 0..31 {
      <path class="fine" transform="translate({step * 12} 0)" d="M26 230l-8 8"/>
    }
  </g>
}

view Callout(number: Int, x: Int, y: Int, to_x: Int, to_y: Int) {
  <g class="callout">
    <line class="fine" x1={x} y1={y} x2={to_x} y2={to_y}/>
    <circle class="inked" cx={to_x} cy={to_y} r="1.5"/>
    <circle class="solid" cx={x} cy={y} r="11"/>
    <text x={x} y={y + 5}>"{number}"</text>
  </g>
}

// The head taken apart, as it is for a clean-down.
pub view ExplodedHead() {
  <svg class="drawing" viewBox="0 0 440 170" role="img" aria-label="The grinding head, taken apart">
    <path class="fine axis" d="M4 90h432"/>
    <path class="solid" d="M44 24h34v46h-34zM38 18h46v7h-46z"/>
    <path class="solid" d="M24 66h98v48h-98zM14 60h10v60h-10z"/>
    <path class="fine" d="M104 66l3 48M109 66l3 48M114 66l3 48M30 106h68M30 110h68M72 28v34"/>
    <g transform="translate(148 90)">
      <path class="solid" d="M-10-7h12v14h-12zM110-3h12v6h-12z"/>
      <Worm/>
    </g>
    <g transform="translate(298 90) scale(0.6 1)">
      for angle in [0, 90, 180, 270] {
        <path class="solid" transform="rotate({angle})" d="M-4-4v-22q14 4 9 22z"/>
      }
      <circle class="solid" r="8"/>
      <path d="M-3-3h6v6h-6z"/>
    </g>
    <g transform="translate(346 90) scale(0.6 1)">
      <circle class="solid" cx="-8" r="28"/>
      <circle class="solid" r="28"/>
      for step in 0..10 {
        <circle class="fine" transform="rotate({step * 36})" cy="20" r="3.5"/>
      }
      for step in 0..5 {
        <circle class="fine" transform="rotate({step * 72})" cy="9" r="3.5"/>
      }
    </g>
    <g transform="translate(406 90) scale(0.6 1)">
      <path class="solid" d="M-15-42h14v84h-14z"/>
      <circle class="solid" cx="-15" r="35"/>
      <circle class="solid" r="35"/>
      <circle r="26"/>
    </g>
    <path class="fine" d="M68 118v24M204 110v32M298 120v22M344 122v20M402 135v7"/>
    <text x="68" y="158">"Barrel"</text>
    <text x="204" y="158">"Worm"</text>
    <text x="298" y="158">"Knife"</text>
    <text x="344" y="158">"Plate"</text>
    <text x="402" y="158">"Ring"</text>
  </svg>
}
