// The records that the command's tests share.

// Two seasons of 200 days, with a stop of 10 days for rain in the second.
pub const sample_runs = """
  from,to
  2018-05-01,2018-11-16
  2019-05-01,2019-05-31
  2019-06-11,2019-11-26
  """

pub const sample_bearings = """
  position,installed,removed,reason
  A,2018-03-01,2019-05-20,seized
  A,2019-05-20,,
  B,2018-03-01,2019-06-30,spalling
  B,2019-06-30,,
  C,2018-03-01,2019-07-20,spalling
  C,2020-01-10,,
  D,2018-03-01,2019-02-01,overhaul
  D,2019-02-01,,
  E,2018-03-01,2019-08-19,wear
  """

// Four seasons of 214 days.
pub const four_seasons = """
  from,to
  2023-05-01,2023-11-30
  2024-05-01,2024-11-30
  2025-05-01,2025-11-30
  2026-05-01,2026-11-30

  """

// Five rolls wore out, and one has outlived them all.
pub const worn_rolls = """
  position,installed,removed,reason
  Roll 1,2023-03-01,2025-05-02,wear
  Roll 1,2025-05-02,,
  Roll 2,2023-03-01,2025-09-09,wear
  Roll 2,2025-09-09,,
  Roll 3,2023-03-01,2026-05-08,wear
  Roll 3,2026-05-08,,
  Roll 4,2023-03-01,2026-07-17,wear
  Roll 4,2026-07-17,,
  Roll 5,2023-03-01,2026-10-05,wear
  Roll 5,2026-10-05,,
  Roll 6,2023-03-01,,

  """

// Six bearings wore out, and five seized within weeks.
pub const worn_and_seized = """
  position,installed,removed,reason
  A,2023-03-01,2023-05-03,seized
  A,2023-05-03,2025-10-31,wear
  A,2025-10-31,,
  B,2023-03-01,2026-06-27,wear
  B,2026-06-27,2026-07-05,seized
  B,2026-07-05,,
  C,2023-03-01,2025-07-31,wear
  C,2025-07-31,,
  D,2023-03-01,2026-09-15,wear
  D,2026-09-15,2026-09-16,seized
  D,2026-09-16,,
  E,2023-03-01,2023-05-21,seized
  E,2023-05-21,,
  F,2023-03-01,2026-05-18,wear
  F,2026-05-18,,
  G,2023-03-01,,
  H,2023-03-01,2023-11-30,preventive
  H,2023-11-30,,
  I,2023-03-01,2023-05-06,seized
  I,2023-05-06,2026-08-11,wear
  I,2026-08-11,,

  """

// Four bearings seized within weeks, and three spalled, which is too few to show wear.
pub const mostly_seized = """
  position,installed,removed,reason
  A,2023-03-01,2023-05-02,seized
  A,2023-05-02,2025-06-22,spalling
  A,2025-06-22,,
  B,2023-03-01,2023-05-11,seized
  B,2023-05-11,,
  C,2023-03-01,2026-11-04,spalling
  C,2026-11-04,,
  D,2023-03-01,2023-05-05,seized
  D,2023-05-05,2023-06-03,seized
  D,2023-06-03,,
  E,2023-03-01,2026-06-17,spalling
  E,2026-06-17,,
  F,2023-03-01,2025-11-30,preventive
  F,2025-11-30,2026-06-28,preventive
  F,2026-06-28,,

  """

// One bearing wore out, one seized, and one came out healthy.
pub const three_removals = """
  position,installed,removed,reason
  A,2023-03-01,2024-07-25,wear
  A,2024-07-25,,
  B,2023-03-01,2025-07-11,preventive
  B,2025-07-11,,
  C,2023-03-01,2024-11-02,seized
  C,2024-11-02,,

  """

// The line shows wear, and the installed bearings are from 45 to 856 days old.
pub const ten_positions = """
  position,installed,removed,reason
  Shredder,2023-03-01,2026-08-27,wear
  Shredder,2026-08-27,,
  Knife,2023-03-01,2026-05-13,wear
  Knife,2026-05-13,,
  Fan,2023-03-01,2026-10-17,wear
  Fan,2026-10-17,,
  Pump,2023-03-01,2025-10-07,wear
  Pump,2025-10-07,,
  Roll 1,2023-03-01,2026-06-30,wear
  Roll 1,2026-06-30,,
  Roll 2,2023-03-01,2025-05-09,preventive
  Roll 2,2025-05-09,,
  Roll 3,2023-03-01,2025-06-28,preventive
  Roll 3,2025-06-28,,
  Roll 4,2023-03-01,2025-07-30,wear
  Roll 4,2025-07-30,,
  Carrier,2023-03-01,,
  Gearbox,2023-03-01,2024-05-17,preventive
  Gearbox,2024-05-17,,

  """

// More rows for `ten_positions`, which add early failures to its wear.
pub const two_that_seized = """
  Sieve,2023-03-01,2023-05-03,seized
  Sieve,2023-05-03,2023-05-26,seized
  Sieve,2023-05-26,2026-07-01,wear
  Sieve,2026-07-01,,
  Crane,2023-03-01,2023-05-09,seized
  Crane,2023-05-09,2025-09-17,preventive
  Crane,2025-09-17,,

  """

// The files that README.md uses.
pub const bearings_example: [u8] = embed "../../example/bearings.csv"
pub const mounting_example: [u8] = embed "../../example/mounting.csv"
pub const example_runs: [u8] = embed "../../example/runs.csv"
