test "a saved miss counts just when it's one that passes" (job: Standard, miss: Int) {
  var book = Logbook {}
  book.best_misses[job.name] = miss
  expect book.best_miss(job) == if 0 <= miss <= job.tolerance { some(miss) } else { none }
}
