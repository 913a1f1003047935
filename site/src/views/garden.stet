// The garden where the cake waits. garden.css says where a blast leaves each thing.
import ../art/lineup { Marcher }
import ../art/sketch { Point }
import ./marchers { Companion }

pub view Garden(is_wrecked: Bool) {
  <path class="sky" transform="translate(500 30)" d={sketch.scribble(1300.0, 110.0, 110)}/>
  <path class="hill" d="M-20 520 Q190 410 420 520 T1020 540 V740 H-20 Z"/>
  <path class="lawn" transform="translate(500 660)" d={sketch.scribble(1400.0, 170.0, 110)}/>
  <g transform="translate(85 85)"><Sun/></g>
  <g transform="translate(895 590)"><Tree/></g>
  <Bunting left={40.0} right={120.0} sag={70.0}/>
  <Bunting left={190.0} right={30.0} sag={95.0}/>
  if is_wrecked { <Litter/> }

  // The guests are punctuation, who know what it's like. The blast straightens the question marks.
  for i, mark in (if is_wrecked { "!&!" } else { "?&?" }).char_list() key i {
    <g transform="translate({838 + i * 61} 668) scale(1.3)">
      <g class="guest guest-{i}">
        <Companion
          marcher={Marcher { id: i + 1, letter: mark, is_host: false, reach: 23.5 }}
          pose={:standing}
        />
        <g transform="translate(0 -72)">
          <Loose seed={i}>
            <path class="paper {sketch.crayon(i * 2).name}" d="M-10 0 L0 -24 L10 0 Z"/>
          </Loose>
        </g>
      </g>
    </g>
  }
}

pub view Table(children: view()) {
  <g transform="translate(655 540)">
    <path class="wood" d="M-95 20 L-103 115 M95 20 L104 115"/>
    <g class="cloth">
      <path
        class="linen"
        d="M-135 0 H135 L141 50 q-23 18 -47 0 q-23 18 -47 0 q-23 18 -47 0 q-23 18 -47 0 q-23 18 -47 0 q-23 18 -47 0 Z"
      />
      <path class="checks" d="M-131 28 H131 M-94 6 V44 M-47 6 V44 M0 6 V44 M47 6 V44 M94 6 V44"/>
    </g>
    for i in 0..2 {
      <g transform="translate({i * 78 - 40} {128 - i * 6})">
        <Loose seed={i + 7}>
          <path class="paper {sketch.crayon(i * 3 + 5).name}" d="M-29 0 V-44 H29 V0 Z"/>
          <path class="ribbon" d="M0 -2 V-44 c-34 -26 -26 8 0 0 c34 -26 26 8 0 0 M-27 -22 H27"/>
        </Loose>
      </g>
    }
    <g class="cake-stand">children()</g>
  </g>
}

// Something that the blast carries right out of the picture.
view Loose(seed: Int, children: view()) {
  <g class="loose" style.--veer={sketch.wobble(seed)}>children()</g>
}

view Sun() {
  <path class="rays" d={sketch.burst(82.0, 82.0)}/>
  <path class="sun" d={sketch.scribble(95.0, 95.0, 16)}/>
}

view Tree() {
  <g class="tree">
    <path class="wood trunk" d="M0 0 Q8 -120 -2 -215"/>
    <path
      class="wood"
      d="M2 -150 L-58 -245 M0 -180 L56 -262 M-2 -215 L-8 -305 M-34 -206 L-78 -208"
    />
    for i in 0..7 {
      <g transform="translate({(Point { y: -255.0 } + sketch.on_circle(F64(i) / 7.0, 46.0)).svg()})">
        <Loose seed={i + 20}>
          <path class="foliage" d={sketch.scribble(100.0, 95.0, 14, seed: i * 20)}/>
        </Loose>
      </g>
    }
  </g>
}

// A string from one side of the picture to the other, at these heights.
view Bunting(left: F64, right: F64, sag: F64) {
  <path class="string" d="M0 {left} Q500 {(left + right) / 2.0 + sag * 2.0} 1000 {right}"/>
  for i in 0..15 {
    along = (F64(i) + 0.5) / 15.0
    at = Point {
      x: along * 1000.0,
      y: left + (right - left) * along + 4.0 * sag * along * (1.0 - along),
    }
    slope = (right - left + 4.0 * sag * (1.0 - 2.0 * along)) / 1000.0
    <g transform="translate({at.svg()}) rotate({slope.atan().to_degrees()})">
      <Loose seed={i + at.y.to_int_clamped()}>
        <path class="paper flag {sketch.crayon(i * 3).name}" d="M-24 0 H24 L1 52 Z"/>
      </Loose>
    </g>
  }
}

// Scraps of bunting that flutter down afterward.
view Litter() {
  for i in 0..26 {
    at = Point { x: F64(i) * 39.0, y: 650.0 + sketch.wobble(i) * 60.0 }
    <g transform="translate({at.svg()})">
      <path
        class="paper scrap {sketch.crayon(i).name}"
        style.--veer={sketch.wobble(i + 60)}
        d="M-9 -6 H9 L0 12 Z"
      />
    </g>
  }
}
