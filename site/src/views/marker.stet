// Hand lettering, drawn as strokes so that it looks the same without any font.

const letter_width = 13.0

// The text is centered on (0, 0), and is no wider than `width` or taller than `height`.
pub view Marker(text: Str, width: F64, height: F64) {
  live length = F64(max(text.size, 1)) * letter_width
  live scale = min(width / @length, height / 14.0)

  <g
    class="marker"
    data-text={text}
    transform="scale({@scale}) translate({1.5 - @length / 2.0} -7)"
  >
    for at, letter in text.bytes key (at, letter) {
      // Each letter leans a little, and always the same way in the same place.
      lean = (at * 5 + Int(letter)) % 7 - 3
      <path
        d={strokes(letter)}
        pathLength="1"
        transform="translate({F64(at) * letter_width} 0) rotate({lean} 5 7)"
      />
    }
  </g>
}

// Each letter is 10 units wide and 14 high. Anything else is a question mark.
table strokes(letter: u8) -> Str {
  'A'  => "M0 14L5 0L10 14M2 9.5L8.5 9"
  'B'  => "M1 14V0C10 0 10 6 3 6.5C12 6.5 11 14 1 14"
  'C'  => "M9.5 2C5 -2.5 0.5 2 0.5 7S5 16.5 9.5 12"
  'D'  => "M1 14V0C12.5 0.5 12.5 13.5 1 14"
  'E'  => "M9 0L1.5 0.3V14L9.5 13.7M1.5 7L7.5 6.7"
  'F'  => "M9.5 0L1.5 0.3V14M1.5 7L7.5 6.7"
  'G'  => "M9 2C5 -2.5 0.5 2 0.5 7C0.5 16 10 16 9.5 8H5.5"
  'H'  => "M1 0V14M9 0V14M1 7.3L9 6.7"
  'I'  => "M5 0V14M2 0.2L8 0M2 14L8 13.8"
  'J'  => "M3.5 0H8V10C8 15.5 1 15 1 10.5"
  'K'  => "M1.5 0V14M9 0L1.5 8M4 5.8L9.5 14"
  'L'  => "M2 0L1.7 14L9.5 13.6"
  'M'  => "M0 14L0.8 0L5 9L9.2 0L10 14"
  'N'  => "M1 14V0L9 14V0"
  'O'  => "M5.5 0C-1.5 0 -1 14 5 14S11.5 0.5 4.5 0.3"
  'P'  => "M1.5 14V0C12 0 12 8 1.5 8"
  'Q'  => "M5.5 0C-1.5 0 -1 14 5 14S11.5 0.5 4.5 0.3M6 10L10 15"
  'R'  => "M1.5 14V0C11 0 11 7.5 2.5 7.5L9.5 14"
  'S'  => "M9 1.5C3 -2.5 -2.5 4.5 5 6.8S7 17 0.8 12.3"
  'T'  => "M0 0.4L10 0M5 0.2V14"
  'U'  => "M1 0V9C1 15.5 9 15.5 9 9V0"
  'V'  => "M0.5 0L5 14L9.5 0"
  'W'  => "M-0.5 0L2.3 14L5 5L7.7 14L10.5 0"
  'X'  => "M1 0L9 14M9 0L1 14"
  'Y'  => "M0.5 0L5 7.5L9.5 0M5 7.5V14"
  'Z'  => "M1 0.3L9 0L1 14L9.5 13.7"
  else => "M1.5 3C2 -2 11 -0.5 8 4.5C7 6.5 5 6.5 5 9.5M5 13.6V14"
}
