// The command line. The comments on Options are what --help prints.
import cli
import ./specimen { MaxFirings }

// Demagnetizes rock specimens in steps, and reports their measurements.
pub data Options {
  plans: cli.File,  // a CSV file with the columns specimen, steps and stop_below
  oven: cli.Setting?,  // the address of the oven's controller (required for a run)
  magnetometer: cli.Setting?,  // the address of the magnetometer's controller (required for a run)
  record: cli.File?,  // keep a record of the run in this new file
  resume: cli.File?,  // go on from this record, and keep it up to date
  show: cli.File?,  // print this record's report, and run nothing
  max_firings: MaxFirings?,  // heat a specimen to one step at most N times, 3 by default
  oven_timeout: Timeout = 12h,  // the time limit for one load
  magnetometer_timeout: Timeout = 1h,  // the time limit for one measurement
}
  where [record is not none, resume is not none, show is not none].count(is_given => is_given) <= 1,
    "only one of --record, --resume and --show can be given",
    oven is not none or show is not none, "--oven is needed",
    magnetometer is not none or show is not none, "--magnetometer is needed"

pub Options is cli.Cli {
  plans as "PLANS"
  oven as "--oven URL"
  magnetometer as "--magnetometer URL"
  record as "--record FILE"
  resume as "--resume FILE"
  show as "--show FILE"
  oven_timeout as "--oven-timeout DURATION"
  magnetometer_timeout as "--magnetometer-timeout DURATION"
}

pub type Timeout = Duration where it > 0s, "has to be above 0"

// A resumed run has its record's limit instead.
pub const default_max_firings = 3
