// Which grains get their number printed on the debrief's plot of mistakes.
import ../rules/marking { Mark }
import ../rules/net
import ../rules/slice { GrainNumber }
import ./plot

// The numbers are drawn at this size, in the plot's units.
pub const font_size = 8.0

// The room that a digit takes, on a plot of radius 1.
const digit_width = 0.625 * font_size / plot.radius
const digit_height = 0.875 * font_size / plot.radius

// `marks` is in order of the grains' numbers. Each mistake is numbered, unless that would print
// over a lower number.
pub fn numbered(marks: [Mark]) -> List<GrainNumber> {
  var printed = List<Mark>()
  for mark in marks {
    if mark.verdict != :on_target and not printed.any(lower => overlaps(mark, lower)) {
      printed.push(mark)
    }
  }

  printed.map(mark => mark.grain.number)
}

fn overlaps(mark: Mark, other: Mark) -> Bool {
  gap = net.point(mark.reading.axis()) - net.point(other.reading.axis())
  gap.x.abs() < (width(mark) + width(other)) / 2.0 and gap.y.abs() < digit_height
}

fn width(mark: Mark) -> F64 {
  if mark.grain.number < 10 { digit_width } else { 2.0 * digit_width }
}
