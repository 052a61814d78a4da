type Seconds = Int where 0 <= it <= 100

test "work goes on until the delay has passed since its task was canceled" (
  length: Seconds,
  canceled_after: Seconds,
) {
  started = Clock.monotonic()
  tasks.limit_waits(1s * canceled_after, () => {
    delay_cancel(10s, () => { _ = tasks.sleep(1s * length) })
  })

  expect Clock.monotonic() - started == 1s * min(length, canceled_after + 10)
}

type LineSize = Int where 1 <= it <= 6000

test "a piece is whole lines, and is longer than a pipe takes at once only if it's one line" (
  sizes: List<LineSize>,
) {
  text = (sizes + [each(1, 4096, 4097)]).map(size => "x".repeat(size - 1) + "\n").join("")
  piece = text[..piece_size(text)]
  expect piece.ends_with("\n") and (piece.size <= 4096 or piece.count("\n") == 1)
}
