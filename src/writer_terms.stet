// The terms that the claims of the CSV files' writers share.
import csv

// This doesn't count the header.
pub spec fn rows_written() -> Int { csv.Writer.write_row.calls.size - 1 }
