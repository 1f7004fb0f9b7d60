// The state of the interface.
import ./calendar { Calendar }

pub data App { calendar: Calendar = Calendar {} }
