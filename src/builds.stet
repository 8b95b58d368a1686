// All that one report says about a build.
import sha256
import ./catalog { Catalog }
import ./headers { Header }
import ./names { Feature }
import ./uses { Use }

pub data Build {
  header: Header,
  uses: Set<Use>,
  skipped: Set<Feature> = Set(),  // The features of the lines that were skipped.

  // None if `skipped` has them all. Otherwise it's only sure to have the listed ones, and these.
  watched: Set<Feature>? = none,
}

// Returns false if none of its skipped lines had this feature.
pub fn Build.may_have_skipped(self, feature: Feature, catalog: Catalog) -> Bool {
  @skipped.has(feature)
    or (catalog.first_compiler(feature) is none and @watched is some(all) and not all.has(feature))
}

// Stands for the uses that a build reported, in whatever order. It leaves out the compiler and the
// libraries' versions, since a job that's moved to newer ones is still the same job.
pub type Digest = [u8; 32]

pub fn Build.digest(self) -> Digest {
  lines = @uses.map(use => match use.source {
    :own => "{use.feature}\n"
    :library(library) => "{use.feature} {library}\n"
  })

  sha256.sha256(Set.of(lines).into_list().sorted().join(""))
}
