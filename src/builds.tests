import codec
import ./names { Version }

// Digests are saved, so they can't change. The value is from Python's hashlib.
test "a build's digest depends on its uses, and not on their order or any version" {
  in_json = Use { feature: "goto", source: :library("json") }
  var uses: List<Use> = [
    Use { feature: "octal", source: :own },
    in_json,
    Use { feature: "goto", source: :own },
  ]
  versioned = Use { ..in_json, version: Version { major: 1, minor: 2, patch: 0 } }
  if each(false, true) { uses.push(versioned) }
  if each(false, true) { uses[1] = versioned }
  if each(false, true) { uses.reverse() }

  compiler = Version { major: each(1, 2), minor: 0, patch: 0 }
  header = Header { compiler, extent: :complete, trigger: :automated }
  expect codec.hex(Build { header, uses: Set.of(uses) }.digest())
    == "23a6feaf01847ebe267526f03428b22df8699ecc13f2a913cdf4ec9886e182ee"
}
