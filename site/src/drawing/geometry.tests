test "a point that's just to either side of a notch is nearest to that notch" {
  rim = each(Rim.all)
  drift = each(-0.45, 0.0, 0.45)
  for notch in 0..rim.notches {
    expect nearest_notch(rim, polar((F64(notch) + drift) / F64(rim.notches), 60.0)) == notch
  }
}
