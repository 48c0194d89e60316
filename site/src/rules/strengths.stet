// A fabric's three strengths, as they're shown.

// Rounding is done in whole trillionths, so that it's exact.
const whole = 1_000_000_000_000
const hundredth = whole / 100
const millionth = whole / 1_000_000

type Trillionths = Int where 0 <= it <= whole

// In hundredths.
pub type Strengths { pub readonly first: Int, pub readonly second: Int, pub readonly third: Int }
  claim @first >= @second >= @third >= 0
  claim @first + @second + @third == 100

// These are a tensor's eigenvalues, largest first.
pub fn Strengths.new(first: F64, second: F64, third: F64) -> Strengths {
  share_out(trillionths(first), trillionths(second), trillionths(third))
}

fn trillionths(strength: F64) -> Trillionths {
  (strength * F64(whole)).round().to_int(0, whole) else panic("a strength isn't from 0 to 1")
}

// Rounds each down, and gives the hundredths that are left over to the largest remainders.
fn share_out(first: Trillionths, second: Trillionths, third: Trillionths) -> Strengths {
  require first >= second >= third, (first + second + third - whole).abs() <= 2

  spec exact = [first, second, third]
  spec gained = [
    result.first - first / 10_000_000_000,
    result.second - second / 10_000_000_000,
    result.third - third / 10_000_000_000,
  ]
  claim every i in 0..3 { gained[i] == 0 or gained[i] == 1 }

  // None is passed over for one whose remainder is more than a millionth smaller, nor for a later
  // one whose remainder is no larger.
  claim every up in 0..3 {
    every down in 0..3 {
      lead = exact[up] % 10_000_000_000 - exact[down] % 10_000_000_000
      if gained[up] > gained[down] { lead >= -1_000_000 and (up < down or lead > 0) }
    }
  }

  left_over = 100 - first / hundredth - second / hundredth - third / hundredth
  var shown = [first / hundredth, second / hundredth, third / hundredth]
  var remainders = [first % hundredth, second % hundredth, third % hundredth]
  for given in 0..left_over {
    invariant shown[0] + shown[1] + shown[2] == 100 - left_over + given
    invariant every i in 0..3 {
      remainders[i] == exact[i] - shown[i] * hundredth and -hundredth <= remainders[i] < hundredth
    }

    place = largest(remainders[0], remainders[1], remainders[2])
    shown[place] += 1
    remainders[place] -= hundredth
  }

  Strengths { first: shown[0], second: shown[1], third: shown[2] }
}

// Which of three remainders is the largest. A tie, to within a millionth, goes to the earlier.
fn largest(first: Int, second: Int, third: Int) -> Size {
  if first + millionth >= max(second, third) { return 0 }
  if second + millionth >= third { 1 } else { 2 }
}
