test "every song spends the usual tokens, and has no bars to spare" {
  for song in Song.all {
    plan = song.evening(usual_tokens).plan()
    expect plan.detours.size == 5 and plan.spare_bars() == 0
  }
}
