type Seconds = Int where 0 <= it <= 100

test "work goes on until the delay has passed since its task was canceled" (
  length: Seconds,
  canceled_after: Seconds,
) {
  started = Clock.monotonic()
  tasks.limit_waits(1s * canceled_after, () => {
    delay_cancel(10s, () => { _ = tasks.sleep(1s * length) })
  })

  expect Clock.monotonic() - started == 1s * min(length, canceled_after + 10)
}
