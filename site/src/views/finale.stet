// The party from close up, where the birthday letter finally speaks.
import ../art/layout
import ../art/lineup { Lineup }
import ../art/sketch { Point }
import ../game
import ../show
import ./cake { Cake, Flames }
import ./garden { Garden, Table }
import ./lettering { Lettering }
import ./marchers { Marchers }

live line = Lineup { ..Lineup(game.party.birthday, show.passed), leaver: none }
live has_spoken = show.act is :speaking | :over
live is_wrecked = @has_spoken and show.is_won

live flames: Flames = if @is_wrecked {
  :blown_out
} else if @has_spoken {
  :one_wobbling
} else {
  :burning
}

// A word that spoke on the way is still far off, on the hill.
live feet = if show.ends_at_cake {
  Point { x: 265.0, y: 650.0 }
} else {
  Point { x: 200.0, y: 480.0 }
}

live scale = min(2.4, 490.0 / @line.width()) * (if show.ends_at_cake { 1.0 } else { 0.5 })
live mouth = @feet + @line.mouth() * @scale

table describe(state: Flames) -> Str {
  :burning      => "The guests wait round the cake"
  :one_wobbling => "One candle wobbles"
  :blown_out    => "The candles are out and the bunting is gone"
}

pub view Finale() {
  <svg
    id="finale"
    class.wrecked={@is_wrecked}
    class.flattened={@is_wrecked and show.breath == game.party.most_breath}
    viewBox="0 0 {layout.width} {layout.height}"
    role="img"
    aria-label={describe(@flames)}
  >
    <Garden is_wrecked={@is_wrecked}/>
    if @is_wrecked { <Blast/> }
    <Table><Cake candles={game.party.birthday.candles} flames={@flames}/></Table>
    <g transform="translate({@feet.svg()}) scale({@scale})">
      <Marchers
        line={if @has_spoken { @line.breathed_out() } else { @line }}
        pose={if @is_wrecked { :shouting } else { :standing }}
      />
    </g>
    if show.act == :ahem { <Whisper text="ahem"/> }
    if @flames == :one_wobbling {
      <Whisper text="{@line.word().lower_ascii()}."/>
      <path class="wisp" d="M {@mouth.x} {@mouth.y - 40.0} C 330 300 420 470 555 385"/>
    }
    if @is_wrecked { <Shout/> }
  </svg>
}

view Whisper(text: Str) {
  <text x={@mouth.x} y={@feet.y - @line.height() * @scale - 30.0}>{text}</text>
}

// Zigzags in every color fan out from the mouth, and grow wilder as they go.
view Blast() {
  <g class="blast" transform="translate({@mouth.svg()})">
    for i in 0..14 {
      <path
        class={sketch.crayon(i)}
        pathLength="1"
        style.animation-delay="{i * 5 % 7 * 40}ms"
        transform="rotate({i * 5 - 60})"
        d={sketch.zigzag(1100.0, 55.0, i * 50)}
      />
    }
  </g>
}

view Shout() {
  live text = "{@line.word()}!"

  <g transform="translate(400 205) rotate(-7)">
    <g class="shout">
      <path class="burst" d={sketch.burst(370.0, 165.0)}/>
      <g class="red" transform="scale({min(3.0, 12.5 / F64(@text.size))})">
        <Lettering text={@text}/>
      </g>
    </g>
  </g>
}
