// Lines as letters, for a link. Links that were sent have to go on opening, so this can't change.
//
// The letters a to z stand for 0 to 25. A line is its thickness in one letter, the x and y of its
// first point in three each, two letters for each step across and down, and a "-".
import ./point { Point }
import ./stroke { Stroke, Thickness }

// It's added to a step's parts, so that neither is negative.
const step_offset = 10

pub fn spell(strokes: [Stroke]) -> Text {
  var letters = ""
  for stroke in strokes { letters.add(spell_stroke(stroke)) }
  letters
}

fn spell_stroke(stroke: Stroke) -> Text {
  var letters = ""
  letters.push(letter(stroke.thickness))
  for number in [stroke.points[0].x, stroke.points[0].y] {
    for digit in [number / 676, number / 26 % 26, number % 26] { letters.push(letter(digit)) }
  }

  for i in 1..stroke.points.size {
    letters.push(letter(stroke.points[i].x - stroke.points[i - 1].x + step_offset))
    letters.push(letter(stroke.points[i].y - stroke.points[i - 1].y + step_offset))
  }

  letters.push('-')
  letters
}

fn letter(digit: Int) -> u8 { 'a' + u8(digit) }

pub fn strokes_in(letters: [u8]) -> List<Stroke>? {
  var strokes = List<Stroke>(), rest = letters
  while not rest.is_empty() {
    (word, after) = rest.cut('-')
    strokes.push(try stroke_in(word))
    rest = try after
  }

  strokes
}

fn stroke_in(word: [u8]) -> Stroke? {
  if word.size < 7 or word.size % 2 == 0 or not word.all(c => c is 'a'..='z') { return none }
  thickness = try Thickness.of(digit(word[0]))
  var stroke = Stroke(thickness, try Point.at(number(word[1..4]), number(word[4..7])))
  for at in 7..word.size by 2 {
    (across, down) = (digit(word[at]) - step_offset, digit(word[at + 1]) - step_offset)
    if not (1 <= max(across.abs(), down.abs()) <= step_offset) { return none }
    stroke.extend_to(try Point.at(stroke.tip().x + across, stroke.tip().y + down))
  }

  stroke
}

fn digit(c: u8) -> Int { Int(c) - Int('a') }

fn number(three: [u8]) -> Int {
  676 * digit(three[0]) + 26 * digit(three[1]) + digit(three[2])
}
