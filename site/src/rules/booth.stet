// What a booth does to a word. If a word has a letter twice, the booth works on the last one.

pub type Booth =
  | add_first(letter: Char)
  | add_last(letter: Char)
  | add_after(anchor: Char, letter: Char)
  | drop(letter: Char)
  | swap(from: Char, to: Char)

// A booth's work on one word, by position.
pub type Change =
  | insert(at: Size, letter: Char)
  | remove(at: Size)
  | replace(at: Size, letter: Char)

// Reads a sign, which is one of "C+", "+S", "I+S", "-N" and "E>W".
pub fn Booth.parse(sign: Str) -> Booth? {
  match sign.char_list() {
    ['+', letter] => Booth.add_last(letter)
    ['-', letter] => Booth.drop(letter)
    [letter, '+'] => Booth.add_first(letter)
    [anchor, '+', letter] => Booth.add_after(anchor, letter)
    [from, '>', to] => Booth.swap(from, to)
    else => none
  }
}

// Returns none if the word hasn't got the letter that the booth needs.
pub fn Booth.change_to(self, word: [Char]) -> Change? {
  match self {
    :add_first(letter) => Change.insert(0, letter)
    :add_last(letter) => Change.insert(word.size, letter)
    :add_after(anchor, letter) => Change.insert((try find_last(word, anchor)) + 1, letter)
    :drop(letter) => Change.remove(try find_last(word, letter))
    :swap(from, to) => Change.replace(try find_last(word, from), to)
  }
}

fn find_last(word: [Char], letter: Char) -> Size? { word.find_last_where(other => other == letter) }

pub fn Booth.apply(self, word: [Char]) -> List<Char> {
  claim does_as_signed(self, word, result)

  var letters: List<Char> = word
  match (@change_to(word) else return letters) {
    :insert(at, letter) => letters.insert(at, letter)
    :remove(at) => _ = letters.remove(at)
    :replace(at, letter) => letters[at] = letter
  }

  letters
}

pub fn Booth.respell(self, spelling: Str) -> Text {
  claim does_as_signed(self, spelling.char_list(), result.char_list())

  Text.from_chars(@apply(spelling.char_list()))
}

spec fn does_as_signed(booth: Booth, word: [Char], made: [Char]) -> Bool {
  match booth {
    :add_first(letter) => made == [letter] + word
    :add_last(letter) => made == word + [letter]
    :add_after(needed, _) | :drop(needed) | :swap(needed, _) if not word.has(needed) => made == word
    :add_after(anchor, letter) => is_last_replaced(word, anchor, [anchor, letter], made)
    :drop(letter) => is_last_replaced(word, letter, [], made)
    :swap(from, to) => is_last_replaced(word, from, [to], made)
  }
}

spec fn is_last_replaced(word: [Char], letter: Char, replacement: [Char], made: [Char]) -> Bool {
  any at in 0..word.size {
    rest = word[at + 1..]
    word[at] == letter and not rest.has(letter) and made == word[..at] + replacement + rest
  }
}
