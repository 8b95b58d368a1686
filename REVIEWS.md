# Reviews

## 2027-01-09, at b89e20d
Two bugs, both narrow. Builds are by 2.1.0, complete, manual and unnamed unless it says otherwise.

### Bugs
**1. A complete build drops a skipped feature that it reports.** List `goto` and `f1` to `f16`, from 1.0.0.
1. P reports `macros IN café` and `goto IN json`.
2. P reports `f1 IN café` to `f16 IN café`, and then the same two lines: `OK uses=1 skipped=17`.
3. List `macros` from 2.0.0, and restart.

- Right: `BREAKS macros` has `broken=1`, and `FIXES goto macros` has `frees=0 may_free=1`. Every build reported `macros`, and it was remembered at step 1. README.md says that a skipped feature stays "until a complete build rules it out as it would a use", and called it proved that one is only lost to a build that doesn't report it. The limit of 16 is given there as one on adding.
- Seen: `broken=0 own=0 library_only=0 unsure=0 repeating=0`, and `fix=json frees=1 may_free=0`, so removing `macros` looks safe. With the `macros` line first in step 2, both answers are right.

**2. A nightly job that repeats the same build can revive an abandoned project.** List `goto` from 1.0.0. This was seen by running `main` on the tests' simulated clock.
1. P reports `goto` and `macros`. Nobody builds it by hand again.
2. For 200 days, an automated job on 2.0.0 reports just `goto`. `SUMMARY` gives `active=0 repeating=1`.
3. List `macros` from 2.0.0, and restart. The job sends the very same report again.

- Right: still `active=0 repeating=1`, and `BREAKS goto` has `broken=0 repeating=1`, by rule 4 of NOTES.md. Only the maintainers' list changed.
- Seen: `active=1 repeating=0`, and `broken=1 own=1`.
- It also happens with no change to the list. With `with` listed from 2.0.0, P reports `goto` and `with` on 2.0.0, and the job reports just `goto` on 1.0.0 for 200 days. When the job moves to 2.0.0 and reports the same, P is active. NOTES.md calls those the same build, and says that a newer compiler isn't a sign of life by itself. README.md's "an automated one that changes its uses" allows both cases, so the two files disagree.

### Known gaps, for the owner to decide
README.md or NOTES.md names each of these. All were tried, and could hurt a user.
- **A removal can look safe when it isn't.** In each of these, `BREAKS goto` gives `broken=0 unsure=0`:
  - P's unnamed build reports `goto`, and then its `linux` build reports nothing. This hits a project that names only some of its targets.
  - P reports `goto` in 2,001 libraries, or reports it only in a 17th named configuration. The report is refused, and maintainers aren't told.
  - P reports `goto IN café` under 18 names, and then retires the first 17.
- **`frees` can be too sure.** A complete `linux` build with `goto IN json` gives `frees=1`, though `windows` has only had a partial build.
- **Some odd libraries still lose the whole report,** despite rule 12: `IN Google Test 1.0.0`, `café` in Latin-1, and a name that takes its line over 256 bytes. With no version, `IN Google Test` and `IN Google Maps` become one library, with nothing skipped, despite rule 13: `fix=Google frees=2`.
- **A skipped line isn't "as if it hadn't been sent",** as the ticket asks. This is the open question in NOTES.md. A project with only `goto IN café` gets `OK uses=0 skipped=1`, counts in `broken`, and is nowhere in `FIXES`. If its address has no quota left, its next complete build that day with no such line gets `ERR over_quota`.
- **Skipped lines let a stranger keep the disk busy with no quota left.** With 256 features listed, make one project with 2,000 long uses. Then send a partial build with one skipped line for each feature, under each of 17 names. Those 361 KB of reports were all taken, and the server wrote 2.4 GB in 9 s. The data folder stayed at 7 MB. The default quota pays for nine such projects an hour.

### What else was tried, with nothing wrong
- Random reports, releases, changes to the list and restarts, against a separate model. 4,800 rounds of `BREAKS`, `ORDER`, `BEST`, `FIXES`, `VERSIONS` and `RELEASES` agreed, with and without `UPGRADED`. All were on one day.
- Lines of 256 and 257 bytes, CR LF, odd spaces, cut-off and pipelined requests, wrong logins, both timeouts, and odd feature files.
- Kills and SIGTERM while 16 clients reported, a second server on the same folder, each data file cut short, altered or removed, and the folder linked or replaced. No acknowledged report was lost without the server refusing to start.
- 96,000 projects of 60 uses, where `FIXES` took 8 s and reports weren't held up. Also 320 projects of 2,000 uses, full memory and a restart from it, and 200 connections repeating a report for one large project.
