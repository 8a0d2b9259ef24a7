// Codes a battery pack's cell voltages into a compact log that still says which cell was weakest.

pub module

import ./src/model
import ./src/reader
import ./src/ride
import ./src/sample
import ./src/settings
import ./src/summary
import ./src/survey
import ./src/surveyed_ride
import ./src/writer

pub type Sample = sample.Sample
pub type Settings = settings.Settings
pub type CellCount = settings.CellCount
pub type CurrentStep = settings.CurrentStep

pub type Writer = writer.Writer
pub type BadPageSize = writer.BadPageSize
pub type WrongCellCount = writer.WrongCellCount

pub type Reader = reader.Reader
pub type Damaged = reader.Damaged
pub type Fit = model.Fit

pub type Ride = ride.Ride
pub type Cutoff = ride.Cutoff

pub type Survey = survey.Survey
pub type NotAboveZero = survey.NotAboveZero
pub type SurveyedRide = surveyed_ride.SurveyedRide
pub type CellInRide = surveyed_ride.CellInRide
pub type Summary = summary.Summary
pub type CellSummary = summary.CellSummary
