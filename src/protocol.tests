test "a value just inside its range is accepted" {
  line = each(
    "APPEND 1 4611686018427387904 2026-05-04T09:00:00-03:00 524288",
    "READ 1 0 1",
    "STANDBY 1 4611686018427387904",
    "BACKUP s3://court/monday 1 5 5",
    "RELEASE {"x".repeat(256)}",
    "HOLD {"x".repeat(256)} 2026-05-04T12:00:00Z 2026-05-04T12:00:00.000001Z",
    "HOLD audit 9999-12-31T23:59:59.999999Z -",
  )
  expect parse(line) is not none
}

test "a line that's incomplete or out of range is rejected" {
  line = each(
    "",
    "PLAN",
    "PROTECT audit",
    "PLAN 1 2 3",
    "PLAN 0 5",
    "PLAN 1 -1",
    "PLAN 1 4611686018427387905",
    "PLAN 1 99999999999999999999",
    "TRIM 2026-05-04T12:00:00",
    "TRIM 2026-02-30T12:00:00Z",
    "APPEND 1 0 2026-05-04T12:00:00Z 0",
    "APPEND 1 0 2026-05-04T12:00:00Z 524289",
    "READ 1 5 5",
    "STANDBY 1",
    "STANDBY 0 5",
    "DISMISS",
    "DISMISS 100%",
    "BACKUP monday 1 6 5",
    "RELEASE {"x".repeat(257)}",
    "HOLD audit 2026-05-04T12:00:00Z",
    "HOLD audit - 2026-05-04T12:00:00Z",
    "HOLD audit 2026-05-04T12:00:00Z 2026-05-04T09:00:00-03:00",
    "HOLD audit 2026-05-04T12:00:00Z 2026-05-04T12:00:00.0000009Z",
    "HOLD audit 2026-05-04T12:00:00Z 2026-05-04T11:00:00Z",
    "LIFT {"x".repeat(257)}",
    "PRUNE +1",
    "PRUNE 1.0",
    "PRUNE 18446744073709551617",
  )
  expect parse(line) is none
}
