// A number that eases toward its target, unless the person has asked for less motion.
const close_enough = 0.004

// It covers about two thirds of the way in `lag` milliseconds.
pub helper glide(target: F64, lag: F64) {
  pub var value = target

  task follow {
    run while @value != target

    var last_frame = await Window.next_frame()
    loop {
      now = await Window.next_frame()
      left = (@value - target) * ((last_frame - now) / lag).exp()
      last_frame = now
      is_there =
        left.abs() < close_enough or Window.matches_media("(prefers-reduced-motion: reduce)")
      @value = if is_there { target } else { target + left }
    }
  }
}
