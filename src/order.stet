// An order, from the time that it's received.
import ./drawing { Drawing, Name }

pub data Order { reference: Name, received_at: Moment, drawings: List<Drawing> }
