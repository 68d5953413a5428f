// Lines as letters, for a link. Links that were sent have to go on opening, so this can't change.
//
// The letters a to z stand for 0 to 25. A line is its thickness in one letter, the x and y of its
// first point in three each, two letters for each step across and down, and a "-".
import ./point { Point }
import ./stroke { Stroke, Thickness }

part lemmas/letters

// It's added to a step's parts, so that neither is negative.
const step_offset = 10

pub fn spell(strokes: [Stroke]) -> Text {
  claim result.bytes == spelled(strokes)
  claim every c in result.bytes { c is 'a'..='z' | '-' }

  var letters = ""
  for stroke in strokes {
    letters.add(spell_stroke(stroke))
    letters.push('-')
  }

  letters
}

fn spell_stroke(stroke: Stroke) -> Text {
  claim result.bytes == word_of(stroke)

  var letters = ""
  letters.push(letter(stroke.thickness))
  for number in [stroke.points[0].x, stroke.points[0].y] {
    for digit in [number / 676, number / 26 % 26, number % 26] { letters.push(letter(digit)) }
  }

  for i in 1..stroke.points.size {
    invariant letters.size == 5 + 2 * i
    invariant every at in 0..letters.size { Int(letters[at]) == 97 + digit_at(stroke, at) }

    letters.push(letter(stroke.points[i].x - stroke.points[i - 1].x + step_offset))
    letters.push(letter(stroke.points[i].y - stroke.points[i - 1].y + step_offset))
  }

  letters
}

fn letter(digit: Int) -> u8 { 'a' + u8(digit) }

pub fn strokes_in(letters: [u8]) -> List<Stroke>? {
  claim every drawn: List<Stroke> {
    if letters == spelled(drawn) { result == drawn }
  }

  var strokes = List<Stroke>(), rest = letters
  while not rest.is_empty() {
    invariant every drawn: List<Stroke> {
      if letters == spelled(drawn) {
        strokes.size <= drawn.size
          and strokes == drawn[..strokes.size]
          and rest == spelled(drawn[strokes.size..])
      }
    }

    (word, after) = rest.cut('-')
    strokes.push(try stroke_in(word))
    rest = try after
  }

  strokes
}

fn stroke_in(word: [u8]) -> Stroke? {
  claim every drawn: Stroke {
    if word == word_of(drawn) { result == drawn }
  }

  if word.size < 7 or word.size % 2 == 0 or not word.all(c => c is 'a'..='z') { return none }
  thickness = try Thickness.of(digit(word[0]))
  var stroke = Stroke(thickness, try Point.at(number(word[1..4]), number(word[4..7])))
  for i in 1..(word.size - 5) / 2 {
    invariant every drawn: Stroke {
      if word == word_of(drawn) {
        stroke.thickness == drawn.thickness and stroke.points == drawn.points[..i]
      }
    }

    at = 5 + 2 * i
    (across, down) = (digit(word[at]) - step_offset, digit(word[at + 1]) - step_offset)
    if not (1 <= max(across.abs(), down.abs()) <= step_offset) { return none }
    stroke.extend_to(try Point.at(stroke.tip().x + across, stroke.tip().y + down))
  }

  stroke
}

fn digit(c: u8) -> Int { Int(c) - Int('a') }

fn number(three: [u8]) -> Int {
  676 * digit(three[0]) + 26 * digit(three[1]) + digit(three[2])
}
