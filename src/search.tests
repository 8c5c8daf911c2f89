import ./helpers/samples
import ./slow_models/slow_search

test "the search chooses just what the slow one does" (
  seed: u32,
  sections: u8,
  holes: u8,
  notes: u8,
  rounds: u8,
) {
  (design, first) = samples.made_up(seed, 1 + sections % 8, holes % 5, 1 + notes % 6)
  expect best_centers(Tuner(design, :lanes), first, rounds % 4)
    == slow_search.best_centers(design, first, rounds % 4)
}

// Random charts have many valleys, so some of these find a better layout in the middle of a batch.
test "the search chooses just what the slow one does when rounds are run in batches" {
  set_time_limit(120s)
  (design, first) = samples.made_up(each(0..6), 2, 3, 4)
  expect best_centers(Tuner(design, :lanes), first, 30)
    == slow_search.best_centers(design, first, 30)
}
