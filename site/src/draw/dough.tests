test "a side is wrinkled exactly when it reads 41 seconds or more" {
  for steps in 0..60 * 60 {
    expect (skin_after(steps).wrinkled > 0) == (steps / 60 >= 41)
  }
}
