import codec

// These hashes are saved, so they can't change. The value is from Python's hashlib.
expect configuration_named("linux") is :named(hash)
  and codec.hex(hash) == "caf90169eefa5f807d577486b9f795ab"
