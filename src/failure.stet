// Why the program can't do something, in words for the coordinator. It may be about the folder, the
// terminal, the time zone or printing.
pub data Failure { message: LogLine }
