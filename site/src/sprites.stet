// A drawing of each thing. They're about 80 units across, and centered on the origin.
import ./things { Thing }

pub type Mood = calm | hungry | scared

// The color that stands for a thing in the chart, on its trail and in its stomach.
pub table color_of(thing: Thing) -> Literal {
  :homework => "#3d6fe0"
  :dog      => "#c47425"
  :vacuum   => "#0f9c94"
  :sock     => "#e04876"
  :cat      => "#8060c4"
  :sandwich => "#559c2b"
  :duck     => "#d9a000"
  :grandpa  => "#66758f"
}

pub view Sprite(thing: Thing, mood: Mood = :calm) {
  <g class="sprite {mood.name}">
    match thing {
      :homework => <Homework mood={mood}/>
      :dog => <Dog mood={mood}/>
      :vacuum => <Vacuum mood={mood}/>
      :sock => <Sock mood={mood}/>
      :cat => <Cat mood={mood}/>
      :sandwich => <Sandwich mood={mood}/>
      :duck => <Duck mood={mood}/>
      :grandpa => <Grandpa mood={mood}/>
    }
  </g>
}

// A sprite to use beside text.
pub view Portrait(thing: Thing, mood: Mood = :calm) {
  <svg class="portrait" viewBox="-46 -46 92 92" aria-hidden="true">
    <Sprite thing={thing} mood={mood}/>
  </svg>
}

view Eyes(mood: Mood, x: Int = 0, y: Int) {
  <g transform="translate({x} {y})">
    for side in [-1, 1] {
      <circle cx={side * 10} r="7" fill="#fff" stroke-width="2"/>
      <circle class="ink" cx={side * 9} cy="0.5" r={if mood == :scared { 1.8 } else { 3.4 }}/>
    }
    match mood {
      :hungry => <path d="M-17-10l13 5M17-10l-13 5" stroke-width="3.5"/>
      :scared => <path d="M-16-9l10-4M16-9l-10-4" stroke-width="2.5"/>
      :calm => {}
    }
  </g>
}

view Mouth(mood: Mood, x: Int = 0, y: Int, size: F64 = 1.0) {
  <g transform="translate({x} {y}) scale({size})" stroke-width="2.5">
    match mood {
      :calm => <path d="M-8 2q8 8 16 0" fill="none"/>
      :scared => <ellipse cy="6" rx="4.5" ry="5.5" fill="#8f1d35"/>
      :hungry => {
        <g class="jaws">
          <path d="M-15 0h30q0 18-15 18T-15 0z" fill="#8f1d35"/>
          <path
            d="M-13 1l4 8 4.5-7 4.5 7 4.5-7 4.5 7 4-8zM-8 16l4-6 4 6 4-6 4 6z"
            fill="#fff"
            stroke="none"
          />
        </g>
      }
    }
  </g>
}

view Homework(mood: Mood) {
  <g transform="rotate(-5)">
    <path d="M-11 30v9h-6M11 30v9h6" fill="none"/>
    <path d="M-28-40h42l14 14v57h-56z" fill="#fff"/>
    <path d="M-26-20h52M-26-9h52M-26 2h52M-26 13h52M-26 23h52" stroke="#a9c8f5" stroke-width="1.5"/>
    <path d="M-20-38v67" stroke="#f29a9a" stroke-width="1.5"/>
    <path d="M14-40v14h14z" fill="#d5e2f7"/>
    <path d="M-13-34v9M-8-29.5h8M-4-33.5v8M5-34v9" stroke="#3d6fe0" stroke-width="2"/>
    <Eyes mood={mood} y={-8}/>
    <Mouth mood={mood} y={4} size={1.2}/>
  </g>
}

view Dog(mood: Mood) {
  <path d="M22 28q20 0 19-18-9 9-19 7z" fill="#8a5328"/>
  <path d="M-26 39q-3-30 26-30t26 30z" fill="#dd9a50"/>
  <path d="M-24 39q0-9 9-9t9 9zM6 39q0-9 9-9t9 9z" fill="#fbe9cd"/>
  <rect x="-28" y="-37" width="56" height="60" rx="26" fill="#e8aa62"/>
  <path d="M-17-35q-22-4-24 26 0 12 9 10t15-36zM17-35q22-4 24 26 0 12-9 10T17-35z" fill="#8a5328"/>
  <ellipse cy="7" rx="19" ry="14.5" fill="#fbe9cd" stroke="none"/>
  <Eyes mood={mood} y={-16}/>
  <Mouth mood={mood} y={5} size={0.9}/>
  <ellipse class="ink" cy="-3" rx="7" ry="5"/>
}

view Vacuum(mood: Mood) {
  <g fill="none">
    <path d="M8-22C8-46-32-46-32-16V30" stroke-width="11"/>
    <path
      d="M8-22C8-46-32-46-32-16V30"
      stroke="#c5c9d6"
      stroke-width="5.5"
      stroke-dasharray="5 1.5"
      stroke-linecap="butt"
    />
  </g>
  <path d="M-43 38l4-11h14l4 11z" fill="#6b7088"/>
  <path d="M-19 30V6q0-30 30-30T41 6v24z" fill="#3cc4b7"/>
  <circle cx="-6" cy="32" r="7" fill="#6b7088"/>
  <circle cx="29" cy="32" r="7" fill="#6b7088"/>
  <Eyes mood={mood} x={11} y={-4}/>
  <Mouth mood={mood} x={11} y={8}/>
}

view Sock(mood: Mood) {
  <path d="M-16-38h46v52q0 16-16 20l-30 6q-20 2-21-13 0-10 11-13l10-4z" fill="#ff8fb0"/>
  <path d="M-16-40h46v12h-46z" fill="#fff"/>
  <path d="M-7-38v8M2-38v8M12-38v8M21-38v8" stroke="#e04876" stroke-width="2.5"/>
  <path
    d="M-16 40q-20 2-21-13 0-10 11-13 10 10 10 26zM30 14q0 16-16 20 0-16 16-20z"
    fill="#e04876"
  />
  <Eyes mood={mood} x={7} y={-12}/>
  <Mouth mood={mood} x={5} y={1}/>
}

view Cat(mood: Mood) {
  <path d="M-18 34q-22 2-19-18" fill="none" stroke-width="11"/>
  <path d="M-18 34q-22 2-19-18" fill="none" stroke="#a694d1" stroke-width="5"/>
  <path d="M-21 39q-2-28 21-28t21 28z" fill="#a694d1"/>
  <path d="M-7 39v-8M7 39v-8"/>
  <path d="M-30-14l1-26 19 13q10-2 20 0l19-13 1 26q12 38-30 38t-30-38z" fill="#b9a9e0"/>
  <path d="M-25-23v-10l8 6zM25-23v-10l-8 6z" fill="#ffb3c7" stroke="none"/>
  <path d="M-22 2l-17-3M-22 7l-15 3M22 2l17-3M22 7l15 3" stroke-width="1.5"/>
  <Eyes mood={mood} y={-10}/>
  <Mouth mood={mood} y={5} size={0.85}/>
  <path d="M-4-2h8l-4 5z" fill="#ff8fb0" stroke-width="1.5"/>
}

view Sandwich(mood: Mood) {
  <path d="M14-26l3-14"/>
  <circle cx="17" cy="-37" r="5.5" fill="#8aa832"/>
  <rect x="-36" y="22" width="72" height="15" rx="7" fill="#e3a955"/>
  <rect x="-37" y="14" width="74" height="9" rx="4" fill="#ee5a48"/>
  <path d="M-38 7q-7 12 6 9 6 7 13 0 6 7 13 0 6 7 13 0 6 7 13 0 6 7 12 0 13 3 6-9z" fill="#86cf52"/>
  <path d="M-37 9q-2-38 37-38T37 9z" fill="#f5c877"/>
  <Eyes mood={mood} y={-12}/>
  <Mouth mood={mood} y={-1}/>
}

view Duck(mood: Mood) {
  <path d="M-30 6Q0-4 24 8q10-2 15-12 8 42-36 42-46 0-33-32z" fill="#ffd83d"/>
  <path d="M8 22q12 5 19-4" fill="none"/>
  <circle cx="-7" cy="-13" r="26" fill="#ffe15e"/>
  <Eyes mood={mood} x={-7} y={-19}/>
  <ellipse cx="-7" cy="0" rx="17" ry="10" fill="#ff9538"/>
  <Mouth mood={mood} x={-7} y={-5} size={0.75}/>
}

view Grandpa(mood: Mood) {
  <path d="M-31 39q0-26 31-26t31 26z" fill="#7f93b8"/>
  <circle cx="-27" cy="-5" r="6" fill="#e9b48f"/>
  <circle cx="27" cy="-5" r="6" fill="#e9b48f"/>
  <rect x="-25" y="-39" width="50" height="66" rx="25" fill="#f3c6a3"/>
  <path d="M-20-30q-14-4-13 6-7 10 8 12zM20-30q14-4 13 6 7 10-8 12z" fill="#fff"/>
  <path d="M-7-31h14" stroke="#c9926c" stroke-width="2"/>
  <Eyes mood={mood} y={-14}/>
  <Mouth mood={mood} y={10} size={0.85}/>
  <path d="M0-1q-15-3-20 11 13 3 20-4 7 7 20 4Q15-4 0-1z" fill="#fff" stroke-width="2"/>
  <ellipse cy="-4" rx="6" ry="5" fill="#e99d82" stroke-width="2"/>
}
