// The bedroom, which fills up with cups, books and bears as the lamp goes down.
import ./bed { Bed }
import ./scene { Scene }

pub view Nursery(scene: Scene) {
  <div class="nursery">
    <svg
      viewBox="0 0 640 380"
      preserveAspectRatio="xMidYMax meet"
      role="img"
      aria-label={describe(scene)}
    >
      // The wall goes on above the picture, in case its frame is tall.
      <rect y="-400" width="640" height="780" fill="#39346f"/>
      <rect y="326" width="640" height="54" fill="#282352"/>
      <rect y="320" width="640" height="7" fill="#4a4487"/>
      <ellipse cx="350" cy="358" rx="235" ry="15" fill="#423a7c"/>
      <Nightstand cups={scene.count(:water)}/>
      <Bed scene={scene}/>
      <Books count={scene.count(:story)}/>
      <rect
        class="darkness"
        y="-400"
        width="640"
        height="780"
        style.opacity={F64(100 - scene.lamp) / 160.0}
      />
      <Sky progress={scene.progress}/>
      <Lamplight percent={scene.lamp}/>
      if scene.mood == :asleep { <Snores/> }
    </svg>
    if scene.speech() is some(speech) {
      <p class="speech {speech_color(scene)}" key={speech}>{speech}</p>
    }
  </div>
}

fn describe(scene: Scene) -> Str {
  match scene.mood {
    :wide_awake => "A toddler sits up in bed, wide awake"
    :listening => "A toddler lies in bed, listening"
    :asking(_) => "A toddler sits up to ask for something"
    :asleep => "A toddler is fast asleep"
  }
}

fn speech_color(scene: Scene) -> Literal {
  match scene.mood {
    :asking(:water) => "token-water"
    :asking(:story) => "token-story"
    :asking(:bear) => "token-bear"
    else => "plain-speech"
  }
}

const stars = [(492, 66), (520, 112), (566, 58), (588, 128), (548, 150), (484, 140), (596, 88)]

// The moon climbs the window, and is at the top by bedtime.
view Sky(progress: Int) {
  <rect x="466" y="38" width="146" height="132" rx="14" fill="#10103a"/>
  for i, (x, y) in stars key i {
    <circle class="star" cx={x} cy={y} r="1.6" style.animation-delay="{-700 * i}ms"/>
  }
  <path
    class="moon"
    style.translate="{progress * 70 / 100}px {-progress * 66 / 100}px"
    d="M506 118a19 19 0 1 0 17 27a16 16 0 0 1-17-27z"
  />
  <g fill="none" stroke="#6a63b0" stroke-linecap="round">
    <rect x="466" y="38" width="146" height="132" rx="14" stroke-width="6"/>
    <path d="M539 40v128M468 104h142" stroke-width="3"/>
    <path d="M458 174h162" stroke-width="8"/>
  </g>
}

view Nightstand(cups: Int) {
  <g fill="#7b6296">
    <rect x="34" y="252" width="132" height="10" rx="4" fill="#977bb0"/>
    <rect x="42" y="262" width="116" height="50" rx="4"/>
    <path d="M48 310h10v38h-10zM142 310h10v38h-10z"/>
    <circle cx="100" cy="286" r="4" fill="#ffe3a1"/>
  </g>
  <path d="M54 252q0-12 12-14v-30h6v30q12 2 12 14z" fill="#c9b8e8"/>
  <path d="M52 164h34l14 48h-62z" fill="#b79a7a"/>
  for cup in 0..cups {
    <g class="fetched cup" transform="translate({92 + cup * 18} 228)">
      <path d="M0 0h16l-2 24h-12z" fill="#d9f1ff" opacity="0.55"/>
      <path d="M1.6 8h12.8l-1.3 15h-10.2z" fill="#7fd0f5"/>
    </g>
  }
}

view Lamplight(percent: Int) {
  <radialGradient id="lamplight">
    <stop offset="0" stop-color="#ffd98a" stop-opacity="0.6"/>
    <stop offset="0.35" stop-color="#ffc98a" stop-opacity="0.2"/>
    <stop offset="1" stop-color="#ffc98a" stop-opacity="0"/>
  </radialGradient>
  <g class="lamplight" style.opacity={F64(percent) / 100.0}>
    <circle cx="69" cy="190" r="260" fill="url(#lamplight)"/>
    <path d="M52 164h34l14 48h-62z" fill="#ffeab5"/>
  </g>
}

view Books(count: Int) {
  for book in 0..count {
    <g class="fetched book" transform="translate({556 + book % 2 * 7} {344 - book * 15})">
      <rect width="58" height="14" rx="3" fill={if book % 2 == 0 { "#f7a3cd" } else { "#d97fb4" }}/>
      <rect x="7" y="3.5" width="51" height="7" rx="2" fill="#fff4e6"/>
    </g>
  }
}

view Snores() {
  for i in 0..3 {
    <text
      class="snore"
      x={290 + i * 24}
      y={170 - i * 28}
      font-size={22 + i * 8}
      style.animation-delay="{i * 500}ms"
    >
      "z"
    </text>
  }
}
