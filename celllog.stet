// Codes a battery pack's cell voltages into a compact log that still says which cell was weakest.

pub module

import ./src/sample

must not panic

pub type Sample = sample.Sample
