test "any check reaches its watcher unchanged, and so does any outcome the daemon" (
  job: Job,
  outcome: Outcome,
) {
  expect json.decode<Job>(json.encode(job)) == job
  expect json.decode<Outcome>(json.encode(outcome)) == outcome
}
