// The toddler in bed, with the bears that have been found.
import ./scene { Scene }

const skin = "#e9b48f"
const hair = "#4a2c2a"

pub view Bed(scene: Scene) {
  <rect x="180" y="176" width="18" height="178" rx="9" fill="#b08a78"/>
  <rect x="190" y="282" width="336" height="30" rx="8" fill="#ece6ff"/>
  <rect
    x="196"
    y="238"
    width="104"
    height="50"
    rx="24"
    fill="#fff8ec"
    transform="rotate(10 248 263)"
  />
  <Toddler scene={scene}/>
  for bear in 0..scene.count(:bear) { <Bear place={bear}/> }
  <path d="M246 314q-8-50 34-56q50-6 96 2q50 8 92-2q50-6 52 56z" fill="#7f78dc"/>
  <path d="M246 314q-8-50 34-56l22-2q-30 14-26 58z" fill="#d6d0ff"/>
  for i in 0..6 {
    <path
      transform="translate({312 + i * 35} {280 + i % 2 * 16})"
      d="M0-7l2 5l5 2l-5 2l-2 5l-2-5l-5-2l5-2z"
      fill="#ffe3a1"
    />
  }
  <rect x="190" y="310" width="336" height="18" rx="4" fill="#9a7466"/>
  <rect x="516" y="232" width="18" height="122" rx="9" fill="#b08a78"/>
}

view Toddler(scene: Scene) {
  <g class="toddler" class.lying={scene.mood is :listening | :asleep}>
    <rect x="246" y="222" width="56" height="66" rx="24" fill="#8fdcc4"/>
    <g transform="translate(274 196)">
      <circle cx="-36" cy="5" r="7" fill={skin}/>
      <circle cx="36" cy="5" r="7" fill={skin}/>
      <ellipse rx="36" ry="34" fill={skin}/>
      <path d="M-37-1q-3-36 37-36t37 36q-6-14-16-19q-18 10-44 3q-10 6-14 16z" fill={hair}/>
      <path d="M0-35q-4-14 9-13" fill="none" stroke={hair} stroke-width="4" stroke-linecap="round"/>
      <circle cx="-21" cy="15" r="6" fill="#ee8f86" opacity="0.6"/>
      <circle cx="23" cy="15" r="6" fill="#ee8f86" opacity="0.6"/>
      <Face scene={scene}/>
    </g>
  </g>
}

// The eyelids come down with the lamp.
view Face(scene: Scene) {
  <g fill={hair} stroke={hair} stroke-width="2.2" stroke-linecap="round">
    for x in [-12, 14] {
      if scene.mood == :asleep {
        <path d="M{x - 6} 4q6 6 12 0" fill="none"/>
      } else {
        <ellipse cx={x} cy="4" rx="3.4" ry={0.045 * F64(scene.lamp)}/>
      }
    }
    if scene.mood is :asking(_) {
      <ellipse cx="1" cy="20" rx="5" ry="6" fill="#8a3b46" stroke="none"/>
    } else {
      <path d="M-4 18q5 5 10 0" fill="none"/>
    }
  </g>
}

view Bear(place: Int) {
  <g
    class="bear"
    transform="translate({350 + place * 46} {234 + place % 2 * 4}) rotate({place % 2 * 16 - 9})"
    fill={if place % 2 == 0 { "#e09a5c" } else { "#b9794a" }}
  >
    <ellipse cy="28" rx="18" ry="20"/>
    <circle cx="-14" cy="-15" r="7.5"/>
    <circle cx="14" cy="-15" r="7.5"/>
    <circle r="19"/>
    <ellipse cy="6" rx="8.5" ry="7" fill="#ffe6c4"/>
    <g fill={hair}>
      <circle cx="-7.5" cy="-4" r="2"/>
      <circle cx="7.5" cy="-4" r="2"/>
      <ellipse cy="4" rx="3" ry="2.2"/>
    </g>
  </g>
}
