// Why a request was rejected. The client gets "ERR" and the case's name.
pub type Rejection =
  | unknown_command  // The line doesn't begin with a command.
  | bad_arguments    // There are too many or too few, or one is malformed or out of range.
