// A configuration is one of the ways in which a project is built, such as for Windows.
import sha256
import ./names { ConfigurationName }

// The most named configurations that a project may have uses in.
pub const max_configurations = 16

pub type Configuration = unnamed | named([u8; 16])

// A configuration is saved beside each of its uses, and its name is never shown. So a short hash
// stands for the name, which keeps rows small.
pub fn configuration_named(name: ConfigurationName) -> Configuration {
  hash = sha256.sha256(name)
  var short = [u8(0); 16]
  for at in 0..short.size { short[at] = hash[at] }
  :named(short)
}

// The configurations that have a use, or a skipped feature.
pub type Holders = List<Configuration>

// Returns whether a build in this configuration can drop what `holder` has. That includes the
// unnamed one, or a project that starts to give names would keep stale uses.
pub fn Configuration.speaks_for(self, holder: Configuration) -> Bool {
  holder == self or holder is :unnamed
}
