// Why a command can't go on, in the words that main prints before it exits with 1.

pub data Failure { message: LogLine }
