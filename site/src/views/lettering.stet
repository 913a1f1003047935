// Words in the crayon alphabet.
import ../art/alphabet { letter_height, letter_width }
import ../art/sketch

const pitch = 39.0

// For use in a picture, where it's centered on the origin.
pub view Lettering(text: Str, is_colorful: Bool = false) {
  live letters = text.char_list()
  live left = (pitch - letter_width - F64(@letters.size) * pitch) / 2.0

  <g class="lettering" data-text={text}>
    for i, letter in @letters key i {
      tilt = (sketch.wobble(i + @letters.size) * 4.0).to_fixed(1)
      <path
        class={if is_colorful { sketch.crayon(i * 3) }}
        d={alphabet.strokes(letter)}
        transform="translate({@left + F64(i) * pitch} {-letter_height / 2.0}) rotate({tilt} 15 22)"
      />
    }
  </g>
}

// For use in a line of text, where it's as tall as the font.
pub view Written(text: Str) {
  live width = F64(text.char_count()) * pitch + 4.0

  <span class="written">
    <span class="sr-only">{text}</span>
    <svg viewBox="{-@width / 2.0} -28 {@width} 56" aria-hidden="true">
      <Lettering text={text.upper_ascii()}/>
    </svg>
  </span>
}
