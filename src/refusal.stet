// Why a request was refused. The client gets "ERR" and the case's name, and is disconnected.
pub type Refusal =
  | bad_request  // There's no such command, or it has the wrong words.
  | bad_token  // A project's token isn't 32 hexadecimal digits.
  | bad_version  // A compiler's or a release's version isn't three numbers.
  | bad_name  // A name isn't allowed. For a library's in a report, the line is skipped instead.
  | too_many_uses  // The report, or the project after it, would have too many uses.
  | too_many_configurations  // The project would have uses in too many named configurations.
  | too_many_records  // FIXED would leave too many records of releases.
  | over_quota  // The client's address has added too much in the last hour.
  | not_listed  // A query or FIXED names a feature that isn't in the catalog.
  | bad_count  // BEST needs a number from 1 to the number of features to choose from.
  | denied  // A login's token is wrong, or a request that needs a login came without one.
  | try_later  // The server is full, or couldn't finish. It's safe to send the request again.
