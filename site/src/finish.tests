test Finish.steam_at {
  :scratched, 103_000 => 0
  :scratched, 103_001 => 1
  :scratched, 110_000 => 3500
  :smooth, 110_000    => 0
  :smooth, 122_000    => 0
  :smooth, 132_000    => 800
}
