import random
import ./samples { TinyTuning }

test "it does what a plain loop does" (size: u8, room: u8, seed: u8, tiny: TinyTuning) {
  var rng = random.new(seed), positions = List.filled_by(size, at => u32(at))
  rng.shuffle(edit positions)

  // Each job has a few spans, and some slots are in none.
  spans = Span(0, size).cut(3).filter(_ => rng.chance(0.8))
  jobs = spans.chunks(1 + rng.below(9)).map(some_spans => Job { spans: copy some_spans })
  var expected = List.filled(size, u32(999))
  for span in spans {
    for slot in span.start..span.end { expected[positions[slot]] = slot }
  }

  var target = List.filled(size, u32(999)), scratch = List.filled(room, u32(0))
  write(edit target, jobs, edit scratch, tiny.tuning(), slot => {
    slots.entry(u32(slot), positions[slot])
  })

  expect target == expected
}

test "jobs cover their span" {
  jobs = jobs_for(Span(2, 9), TinyTuning { block: 3 }.tuning())
  expect jobs.flat_map(job => job.spans) == [Span(2, 5), Span(5, 8), Span(8, 9)]
}
