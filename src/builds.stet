// All that one report says about a build.
import sha256
import ./headers { Header }
import ./skipped_features { SkippedLines }
import ./uses { Use }

pub data Build { header: Header, uses: Set<Use>, skipped: SkippedLines = SkippedLines {} }

// Stands for the uses that a build reported, in whatever order. It leaves out the compiler and the
// libraries' versions, since a job that's moved to newer ones is still the same job.
pub type Digest = [u8; 32]

pub fn Build.digest(self) -> Digest {
  lines = @uses.map(use => match use.source {
    :own => "{use.feature}\n"
    :library(library) => "{use.feature} {library}\n"
  })

  sha256.sha256(Set.of(lines).into_list().sorted().join(""))
}
