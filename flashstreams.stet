// A flash translation layer that predicts when each write will be overwritten, and puts pages that
// should die together in the same block, so that cleaning has less to copy. The flash is simulated.

pub module

import ./src/drive
import ./src/options
import ./src/report
import ./src/flash

pub type Count = flash.Count

// Reads and writes pages by address.
pub type Drive = drive.Drive
pub type AccessError = drive.AccessError

// The shape of a drive.
pub type Options = options.Options
pub type OptionsError = options.OptionsError

// The work that a drive has done.
pub type Counts = report.Counts
