// Why the accounts' running total is what the waiting tasks can spare.
part of scheduler

pub proof fn Scheduler.pools_spare_energy(self) {
  claim @accounts.pooled() == @spare_energy()

  // The two sums agree reserve by reserve.
  ledger = @accounts.ledger
  ledger.pool_is_all_offers()
  prove every id, level in ledger.levels() { @spare_in(:reserve(id), level) == ledger.offer(id) }
}
