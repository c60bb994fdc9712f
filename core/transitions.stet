// How each answer may change a worker's phase. Only the claims use these.
part of worker

// An arrival cancels a last check, and either wakes a sleeping worker or gives its batch's
// deadline.
pub spec fn follows_arrival(before: Phase, after: Phase, at: Instant, action: WakerAction) -> Bool {
  match action {
    :wake => before is :asleep | :gathering(_) and after is :awake
    :gather(deadline) => before is :asleep | :gathering(_)
      and after is :gathering(batch)
      and batch.deadline == deadline
      and deadline > batch.latest_report
      and batch.latest_report == max(before.latest_report(), at)
    :nothing => before is not :asleep | :gathering(_)
      and after == if before is :checking { Phase.awake } else { before }
  }
}

pub spec fn Phase.latest_report(self) -> Instant {
  if self is :gathering(batch) { batch.latest_report } else { 0 }
}

// A poll ends any batch, and only an empty last check leads to sleep.
pub spec fn follows_poll(
  before: Phase,
  after: Phase,
  is_empty: Bool,
  action: WorkerAction,
) -> Bool {
  match action {
    :poll_again => not is_empty and after is :awake
    :spin(_) => is_empty and before is not :checking and after is :spinning(_)
    :last_check => is_empty and before is not :checking and after is :checking
    :sleep => is_empty and before is :checking and after is :asleep
  }
}
