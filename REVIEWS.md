# Reviews

## 2027-01-09, at b89e20d
Two bugs, both narrow. Builds are by 2.1.0, complete, manual and unnamed unless it says otherwise.

### Bugs
**1. A complete build drops a skipped feature that it reports.** List `goto` and `f1` to `f16`, from 1.0.0.
1. P reports `macros IN café` and `goto IN json`.
2. P reports `f1 IN café` to `f16 IN café`, and then the same two lines: `OK uses=1 skipped=17`.
3. List `macros` from 2.0.0, and restart.

- Right: `BREAKS macros` has `broken=1`, and `FIXES goto macros` has `frees=0 may_free=1`. Every build reported `macros`, and it was remembered at step 1. README.md says that a skipped feature stays "until a complete build rules it out as it would a use", and called it proved that one is only lost to a build that doesn't report it. The limit of 16 is given there as one on adding.
- Seen: `broken=0 own=0 library_only=0 unsure=0 repeating=0`, and `fix=json frees=1 may_free=0`, so removing `macros` looks safe. With the `macros` line first in step 2, both answers are right.

**2. A nightly job that repeats the same build can revive an abandoned project.** List `goto` from 1.0.0. This was seen by running `main` on the tests' simulated clock.
1. P reports `goto` and `macros`. Nobody builds it by hand again.
2. For 200 days, an automated job on 2.0.0 reports just `goto`. `SUMMARY` gives `active=0 repeating=1`.
3. List `macros` from 2.0.0, and restart. The job sends the very same report again.

- Right: still `active=0 repeating=1`, and `BREAKS goto` has `broken=0 repeating=1`, by rule 4 of NOTES.md. Only the maintainers' list changed.
- Seen: `active=1 repeating=0`, and `broken=1 own=1`.
- It also happens with no change to the list. With `with` listed from 2.0.0, P reports `goto` and `with` on 2.0.0, and the job reports just `goto` on 1.0.0 for 200 days. When the job moves to 2.0.0 and reports the same, P is active. NOTES.md calls those the same build, and says that a newer compiler isn't a sign of life by itself. README.md's "an automated one that changes its uses" allows both cases, so the two files disagree.

### Known gaps, for the owner to decide
README.md or NOTES.md names each of these. All were tried, and could hurt a user.
- **A removal can look safe when it isn't.** In each of these, `BREAKS goto` gives `broken=0 unsure=0`:
  - P's unnamed build reports `goto`, and then its `linux` build reports nothing. This hits a project that names only some of its targets.
  - P reports `goto` in 2,001 libraries, or reports it only in a 17th named configuration. The report is refused, and maintainers aren't told.
  - P reports `goto IN café` under 18 names, and then retires the first 17.
- **`frees` can be too sure.** A complete `linux` build with `goto IN json` gives `frees=1`, though `windows` has only had a partial build.
- **Some odd libraries still lose the whole report,** despite rule 12: `IN Google Test 1.0.0`, `café` in Latin-1, and a name that takes its line over 256 bytes. With no version, `IN Google Test` and `IN Google Maps` become one library, with nothing skipped, despite rule 13: `fix=Google frees=2`.
- **A skipped line isn't "as if it hadn't been sent",** as the ticket asks. This is the open question in NOTES.md. A project with only `goto IN café` gets `OK uses=0 skipped=1`, counts in `broken`, and is nowhere in `FIXES`. If its address has no quota left, its next complete build that day with no such line gets `ERR over_quota`.
- **Skipped lines let a stranger keep the disk busy with no quota left.** With 256 features listed, make one project with 2,000 long uses. Then send a partial build with one skipped line for each feature, under each of 17 names. Those 361 KB of reports were all taken, and the server wrote 2.4 GB in 9 s. The data folder stayed at 7 MB. The default quota pays for nine such projects an hour.

### What else was tried, with nothing wrong
- Random reports, releases, changes to the list and restarts, against a separate model. 4,800 rounds of `BREAKS`, `ORDER`, `BEST`, `FIXES`, `VERSIONS` and `RELEASES` agreed, with and without `UPGRADED`. All were on one day.
- Lines of 256 and 257 bytes, CR LF, odd spaces, cut-off and pipelined requests, wrong logins, both timeouts, and odd feature files.
- Kills and SIGTERM while 16 clients reported, a second server on the same folder, each data file cut short, altered or removed, and the folder linked or replaced. No acknowledged report was lost without the server refusing to start.
- 96,000 projects of 60 uses, where `FIXES` took 8 s and reports weren't held up. Also 320 projects of 2,000 uses, full memory and a restart from it, and 200 connections repeating a report for one large project.

## 2027-01-09, at bcd7005
A second look at the same code. Three more bugs, all narrow, numbered on from those above. The quota is the default 20,000, reports come from one address, and builds are as above.

### Bugs
**3. Sending a report again after `ERR try_later` uses up the quota, though nothing was added.** List `goto`.
1. While the disk can't be written, a new project P reports `goto IN l0` to `goto IN l1999` nine times, and gets `ERR try_later` each time.
2. The disk recovers, and P sends the report again.

- Right: `OK uses=2000`. README.md says that such a report "can be sent again", and that an address may add 20,000 projects and uses an hour. This one has added none. NOTES.md only lets a refused report count if it broke a project's own limits.
- Seen: `ERR over_quota`, with `SUMMARY` at `active=0`, and `BREAKS goto` at `broken=0 unsure=0`. The same report is taken from another address. On the simulated clock it was still refused 50 minutes later, and taken after 70. Retries while memory is full use up the quota too. Behind a proxy, it's everyone's quota.

**4. `FIXES` gets no answer with the memory that README.md advises, if many libraries have only one user.** List 40 features. Each of 40,000 projects reports each feature in a different library. Of a project's 40 libraries, 20 are shared by all, and 20 are its own, as in `github.com/company123/service/internal/pkg7`. The server then takes 279 MB, so restart it with `STET_MEMORY=837M`, and ask `FIXES`.

- Right: `OK rows=100`, as it gives in a second with no limit. README.md says to allow three times what the projects take, and only has questions fail once they take three quarters. Here they take a third.
- Seen: the connection is reset with no reply, each time, and for `UPGRADED FIXES` too. The log only warns after a question has failed. `ORDER`, and `FIXES` for one feature, still work. With 10 of its own libraries in each project, three times is enough. With all 40, four times isn't.

**5. Copies of one report that arrive together each pay its whole cost.** List `goto` and `octal`. Twelve connections, like the jobs of one CI run, send bug 3's report for P, and all send `END` at the same moment. Then a new project Q reports `octal` in 2,000 libraries.

- Right: all are taken. P's reports add one project and 2,000 uses, and leave 17,999 of the quota, as they do when sent one at a time. NOTES.md says that a report which adds nothing is taken even over the quota.
- Seen: nine get `OK uses=2000`, three get `ERR over_quota`, and 1,991 is left. Q is refused, and `BREAKS octal` gives `broken=0 unsure=0`. The copies have to arrive before the first is saved. With no care for timing, 32 copies of a report with 700 uses, sent back to back, paid five times.

### More known gaps, for the owner to decide
README.md or NOTES.md names each of these. All were tried.
- **Retiring a configuration as README.md says can make a project look fully known.** List `with` from 2.0.0. P's `linux` build is complete but by 1.0.0, its `old` build is partial, and both report `goto IN json`. Retire `old` by an empty complete build. Nothing was compiled, but `BREAKS with` goes from `unsure=1` to `unsure=0`, and `FIXES goto with` from `may_free=1` to `frees=1`.
- **A complete build never gets too old.** A project that comes back after three years with one empty partial build has `unsure=0`, and counts in `frees`.
- **One project that's over its limit can lock out its address.** P's partial builds report 1,100 uses, and then the same at new versions. Each of those gets `ERR too_many_uses` and is charged, so after 17 another project's report of 200 uses gets `ERR over_quota`.
- **Maintainers aren't told of `ERR over_quota`.** Q's complete build reports nothing, ten large reports spend its address's quota, and Q then reports `octal`. That's refused, and `BREAKS octal` gives `broken=0 unsure=0`. Behind a proxy, any stranger can do this to everyone.

The documents don't name this one: a project that builds while the server's clock is ten years ahead stays active after the clock is put right. It still was 1,000 days later, and no request can mend it.

### What else was tried, with nothing wrong
- 60 random histories of 60 steps over many days, on the simulated clock, against a separate model. They had mostly automated builds, configurations, skipped lines, releases, changes to the list, power losses and the clock set back. The reports' replies, `SUMMARY` and `BREAKS` agreed, with and without `UPGRADED`. The model follows README.md on signs of life, so it allows bug 2.
- Data saved by four earlier commits, after a kill or SIGTERM, upgraded directly and through each in turn. The answers matched a server that had all the reports itself. Going back to an earlier build either kept the data or refused to start.
- Up to eight questions at once, abandoned ones, and SIGTERM during one. With 200,000 projects of about 100 uses, `FIXES` took about 22 s, and no report waited over 0.1 s.
- The quota's exact edge, 130,000 addresses, recovery from a failed write, and a repeated report while the first waits for the disk.
- Huge numbers and Unicode digits in versions, Unicode spaces in libraries, names like `IN` and `END`, an empty list, half-closed connections, and a report of 3,000,000 lines.
