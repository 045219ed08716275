// Sorts 300 frames of a made-up city, and checks and times each against a comparison sort.

import drawsort { DrawCall, Key, Sorter }
import ./city

data Totals {
  calls: Int = 0,
  passes: Int = 0,
  switches_before: Int = 0,
  switches_after: Int = 0,
  batches: Int = 0,
  radix_time: Duration = 0s,
  comparison_time: Duration = 0s,
}

fn main() {
  frames = 300
  totals = play(frames)
  Console.print("{frames} frames matched a stable comparison sort. The average frame:")
  print_row("draw calls", totals.calls / frames)
  print_row("passes, out of 8", totals.passes / frames)
  print_row("material switches, unsorted", totals.switches_before / frames)
  print_row("material switches, sorted", totals.switches_after / frames)
  print_row("batches", totals.batches / frames)
  print_row("radix sort, microseconds", totals.radix_time.micros() / frames)
  print_row("comparison sort, microseconds", totals.comparison_time.micros() / frames)
}

fn print_row(label: Str, value: Int) {
  Console.print("  {label.pad_end(30)}{value.with_commas().pad_start(8)}")
}

fn play(frames: Int) -> Totals {
  // The sorter and the list outlive the frames, so that their memory is reused.
  var sorter = Sorter(), calls = List<DrawCall>(), totals = Totals {}
  for frame in 0..frames {
    city.emit_calls(frame, edit calls)
    totals.calls += calls.size
    totals.switches_before += material_switches(calls)

    comparison_start = Clock.monotonic()
    expected = calls.sorted_by(call => drawing_order(call.key))
    totals.comparison_time += Clock.monotonic() - comparison_start

    radix_start = Clock.monotonic()
    totals.passes += sorter.sort_and_batch(edit calls)
    totals.radix_time += Clock.monotonic() - radix_start

    if calls != expected { panic("the two sorts disagree on frame {frame}") }
    totals.switches_after += material_switches(calls)
    totals.batches += sorter.batch_count()  // A game would draw the batches here.
  }

  totals
}

fn drawing_order(key: Key) -> (Int, Int, Int, Int) {
  match key.kind() {
    :solid => (key.layer(), 0, key.material(), key.depth())
    :translucent => (key.layer(), 1, -key.depth(), key.material())
    :overlay => (key.layer(), 2, 0, 0)
  }
}

// How often a renderer that drew the calls in this order would have to change its material.
fn material_switches(calls: [DrawCall]) -> Int {
  var switches = 0
  for i in 1..calls.size {
    switches += Int(calls[i].key.material() != calls[i - 1].key.material())
  }

  switches
}
