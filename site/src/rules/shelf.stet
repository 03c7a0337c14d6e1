// All the logs that this browser keeps, and which of them is open.
import json { Json }
import ./duty_log { DutyLog }

pub data Filed is Json { key id: Int, log: DutyLog, is_example: Bool = false }

// The open log is kept apart from the rest, so that there always is one.
pub data Shelf is Json { open: Filed, others: List<Filed> = [], last_id: Int = 0 }
