// Codes a battery pack's cell voltages into a compact log that still says which cell was weakest.

pub module

import ./src/sample
import ./src/settings

must not panic

pub type CurrentStep = settings.CurrentStep

pub type CellCount = settings.CellCount

pub type Sample = sample.Sample
pub type Settings = settings.Settings
