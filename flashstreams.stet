// A flash translation layer that predicts when each write will be overwritten, and puts pages that
// should die together in the same block, so that cleaning has less to copy. The flash is simulated.

pub module

import ./src/access_error
import ./src/comparison
import ./src/count
import ./src/drive
import ./src/flash
import ./src/life
import ./src/options
import ./src/report

// Reads, writes and trims pages by address.
pub type Drive = drive.Drive
pub type AccessError = access_error.AccessError

// The shape of a drive.
pub type Options = options.Options
pub type OptionsError = options.OptionsError
pub type Count = count.Count

// A page's life, in host writes. `lasting` means that the page isn't expected to die.
pub type Life = life.Life
pub const lasting = life.lasting

// The group that a page is in, and the prediction that put it there.
pub type Tag = flash.Tag

// The work that a drive has done.
pub type Counts = report.Counts

// A drive beside a single-stream twin, and what the same writes cost on each.
pub type Comparison = comparison.Comparison
pub type Report = report.Report
