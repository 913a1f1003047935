// Capitals and a few signs, as crayon strokes in a box 30 wide and 44 high.

pub const letter_width = 30.0
pub const letter_height = 44.0

pub table strokes(letter: Char) -> Str {
  'A'  => "M1 44 Q7 20 15 0 Q23 22 29 44 M7 30 L24 29"
  'B'  => "M4 44 L4 0 C29 -2 30 19 9 21 C35 19 35 46 4 44"
  'C'  => "M27 6 C14 -8 1 6 2 23 C2 42 17 50 28 38"
  'D'  => "M4 44 L3 0 C36 0 37 43 4 44"
  'E'  => "M27 0 L4 1 L3 44 L28 43 M4 22 L22 21"
  'F'  => "M28 0 L5 1 L4 44 M5 22 L22 21"
  'G'  => "M26 5 C12 -7 0 8 1 24 C2 50 30 50 29 25 L17 26"
  'H'  => "M3 0 L4 44 M27 0 L26 44 M4 23 L26 21"
  'I'  => "M6 1 L24 0 M15 1 L15 43 M6 44 L24 43"
  'J'  => "M10 1 L28 0 M22 1 L22 30 C22 48 3 48 2 33"
  'K'  => "M4 0 L4 44 M27 0 Q17 14 5 24 M12 19 Q21 30 28 44"
  'L'  => "M6 0 L5 44 L28 43"
  'M'  => "M0 44 L2 0 L15 28 L28 0 L30 44"
  'N'  => "M3 44 L3 0 Q14 22 27 44 L27 0"
  'O'  => "M15 0 C-4 0 -4 44 15 44 C34 44 34 0 15 0"
  'P'  => "M5 44 L4 0 C35 -2 35 26 5 25"
  'Q'  => "M15 0 C-4 0 -4 43 15 43 C33 43 33 0 15 0 M17 31 L31 47"
  'R'  => "M4 44 L4 0 C33 -2 33 23 7 23 Q19 31 28 44"
  'S'  => "M26 5 C10 -8 -6 13 14 21 C38 30 22 54 3 38"
  'T'  => "M0 1 L30 0 M15 1 L15 44"
  'U'  => "M3 0 L3 27 C3 50 27 50 27 27 L27 0"
  'V'  => "M1 0 L15 44 L29 0"
  'W'  => "M-2 0 L6 44 L15 15 L24 44 L32 0"
  'X'  => "M2 0 L28 44 M28 0 L2 44"
  'Y'  => "M1 0 L15 23 L29 0 M15 23 L15 44"
  'Z'  => "M3 1 L27 0 L3 44 L28 43"
  '+'  => "M4 23 L26 22 M15 11 L15 34"
  '−'  => "M6 23 L27 22"
  '→'  => "M3 23 L26 22 M17 13 L27 22 L18 32"
  '…'  => "M3 40 v1 M16 40 v1 M29 40 v1"
  '\'' => "M17 -2 L13 12"
  '&'  => "M29 44 L9 14 C0 -5 31 -4 19 14 L5 27 C-6 46 21 54 29 25"
  '!'  => "M15 0 L14 29 M14 43 v1"
  '?'  => "M4 9 C6 -6 34 -2 24 15 Q15 22 15 29 M15 43 v1"
  else => ""
}
