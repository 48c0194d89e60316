import ./axis { Axis }

test "one axis of eight that's 45° out moves the result by 0.125, which always shows as 0.13" {
  for lean in 0..=90 {
    for bearing in 0..360 by 30 {
      truth = List.filled(8, Weighted { axis: Axis(bearing, lean), weight: 1.0 })
      var recorded = copy truth
      recorded[0].axis = Axis(bearing, lean + 45)
      expect movement(recorded, truth) == 13
    }
  }
}
