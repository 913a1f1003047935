// The word, as a line of letters holding hands. Their feet are level with the origin.
import ../art/alphabet { letter_height, strokes }
import ../art/lineup { Lineup, Marcher, swelling }
import ../art/sketch { Crayon }

pub type Pose = standing | walking | sitting | shouting

// Red is kept for the birthday letter.
const colors: List<Crayon> = [:green, :blue, :purple, :orange]

// How high a letter's middle is when its feet are on the ground.
const waist = 36.0

pub view Marchers(line: Lineup, pose: Pose) {
  <g class="marchers {pose.name}" role="img" aria-label="{line.word()}, {pose.name}">
    // The birthday letter goes at the back, so that it never swells over the others.
    for marcher in line.marchers.sorted_by(it => not it.is_host) {
      <g class="marcher" style.translate="{marcher.x}px" style.--beat={marcher.id % 2}>
        if marcher.is_host {
          <Host marcher={marcher} breath={line.breath} pose={pose}/>
        } else {
          <Companion marcher={marcher} pose={pose}/>
        }
      </g>
    }
    if line.leaver is some(leaver) {
      <g key={leaver.id} style.translate="{leaver.x}px">
        <g class="leaver"><Companion marcher={leaver} pose={:standing}/></g>
      </g>
    }
  </g>
}

pub view Companion(marcher: Marcher, pose: Pose) {
  <g class="body {colors[marcher.id % colors.size].name}">
    <g transform="translate(0 {-waist})">
      <Limbs reach={marcher.reach} lift={0.0} pose={pose}/>
      <path class="letter" transform="translate(-15 -22)" d={strokes(marcher.letter)}/>
      <Eyes pose={pose}/>
    </g>
  </g>
}

// Its outline stays the same size while its coloring grows, and it floats up like a balloon.
view Host(marcher: Marcher, breath: Int, pose: Pose) {
  live lift = if pose == :sitting { 0.0 } else { (swelling(breath) - 1.0) * letter_height / 2.0 }
  live shape = strokes(marcher.letter)

  <g class="body red">
    <g class="floating" style.translate="0 {-waist - @lift}px">
      <g class="swelling" style.scale={swelling(breath)}>
        if breath > 0 { <Coloring shape={@shape}/> }
      </g>
      <Limbs reach={marcher.reach} lift={@lift} pose={pose}/>
      <path class="outline" transform="translate(-15 -22)" d={@shape}/>
      <path class="letter" transform="translate(-15 -22)" d={@shape}/>
      <path class="hat" d="M-11 -35 L-3 -61 L10 -36 Z M-7 -47 L6 -43"/>
      if breath > 0 {
        <path
          class="cheeks"
          stroke-width={5.0 + swelling(breath) * 2.5}
          d="M-15 -24 h-1 M15 -24 h1"
        />
      }
      <Eyes pose={pose}/>
      if pose == :shouting { <path class="mouth" d="M-7 -22 H8 C8 -6 -7 -6 -7 -22 Z"/> }
    </g>
  </g>
}

// The same letter gone over again and again, well outside the lines.
view Coloring(shape: Str) {
  <g transform="translate(-15 -22)">
    <path class="wash" d={shape}/>
    for i in 0..16 {
      tilt = (sketch.wobble(i + 40) * 7.0).to_fixed(1)
      <path
        class="wax"
        transform="translate({sketch.jitter(i, 7.0).svg()}) rotate({tilt} 15 22)"
        d={shape}
      />
    }
  </g>
}

view Limbs(reach: F64, lift: F64, pose: Pose) {
  live hands = lift + 6.0

  <g class="limbs">
    <path d="M-11 0 Q-16 {@hands} {-reach} {@hands} M9 0 Q16 {@hands} {reach} {@hands}"/>
    <path class="hands" d="M{-reach} {@hands} h0.1 M{reach} {@hands} h0.1"/>
    if pose == :sitting {
      <path d="M-9 23 L-19 31 l-4 -6 M9 23 L19 31 l4 -6"/>
    } else {
      <path class="leg" d="M-9 22 V36 h6"/>
      <path class="leg other" d="M9 22 V36 h6"/>
    }
  </g>
}

view Eyes(pose: Pose) {
  <g class="eyes" transform="translate(0 -30)">
    <circle cx="-6" r="6"/>
    <circle cx="6" r="6"/>
    <path d={if pose == :sitting { "M-10 0 h7 M3 0 h7" } else { "M-4 0 v1 M8 0 v1" }}/>
  </g>
}
