// Laws about the calls that a logger and a repairer make. This file is only here for its proofs.

import ./celllog { Sample, Writer }

// What a logger does with a writer. Its save may fail, as it does when the flash is busy.
pub data Call { action: Action, is_flash_busy: Bool }
pub type Action = add(Sample) | flush

data FlashBusy {}

fn Call.reach_flash(self) {
  if @is_flash_busy { fail FlashBusy {} }
}

// A logger's memory doesn't grow, however long it runs.
pub fn log_in_fixed_memory(edit writer: Writer, calls: [Call]) {
  claim never allocates
  claim terminates

  for call in calls {
    match call.action {
      :add(sample) => writer.add(sample, _ => call.reach_flash()) catch _ {}
      :flush => writer.flush(_ => call.reach_flash()) catch _ {}
    }
  }
}
