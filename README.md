# What Can We Remove

A TCP server that collects volunteered compiler reports, and shows which outdated features can be retired together while breaking the fewest active projects.

## Running it
Build it with `stet build`. List your outdated features, each with the first compiler version that reports it, and give each maintainer a token:

    echo '{"goto": "1.0.0", "octal": "1.0.0", "with": "2.0.0"}' > features.json
    TOKEN=$(od -An -N16 -tx1 /dev/urandom | tr -d ' ')
    MAINTAINERS=ann:$TOKEN tmp/main --listen 127.0.0.1:7400 --features features.json &

It saves reports in `data`, or in the folder that `--data` names. Restart it after you change the features. Once it's listening, this bash session sends a report and asks two questions:

    exec 3<>/dev/tcp/127.0.0.1/7400
    cat >&3 <<EOF
    BUILD 0123456789abcdef0123456789abcdef 2.1.0 complete manual
    USE goto IN json
    USE octal IN json
    END
    LOGIN $TOKEN
    ORDER
    FIXES
    EOF
    head -n 7 <&3

The replies are:

    OK uses=2
    OK
    OK rows=2
    remove=with broken=0 own=0 library_only=0 unsure=0 repeating=0
    remove=goto,octal broken=1 own=0 library_only=1 unsure=0 repeating=0
    OK rows=1
    fix=json frees=1 may_free=0 still_waiting=0 features=goto,octal

## Reports
    BUILD token version complete|partial manual|automated [configuration]
    USE feature                         one line for each feature that the project's own code uses
    USE feature IN library [version]    and one for each use inside a library
    END

Every line ends with a newline. The reply comes once the report is on disk, and gives the number of uses that the project now has.
- The **token** is 16 random bytes in hexadecimal, made once when the project consents. All of its checkouts should send the same one.
- The compiler's **version** is three numbers. A prerelease should send the last release whose warnings it has all of.
- A **library's version** is three numbers too. A use without one, or with any other word there, such as `1.3.0-rc1` or one that isn't UTF-8, has an unknown version, as does data saved before there were versions. The same feature and library at two versions, counting unknown as one, are two uses, for the reply, the limit, the quota and what a build adds or drops.
- A line whose library's name isn't allowed, such as `USE goto IN café` in any encoding, is **skipped**, whatever its version. So is one with more than two words after `IN`, such as `USE goto IN Google Test 1.0.0`. The rest of the report is taken without it, so it doesn't count toward the limit of uses. The reply is then `OK uses=n skipped=k`, where k counts every skipped line, even a repeated one. Anything else that's wrong with a line still gets the whole report refused: a bad feature name, over 256 bytes, or the wrong words. `BUILD`, `FIXED`, `UNFIXED` and the questions take no odd name or version.
- A **skipped feature** is the feature of a skipped line. It's remembered without its library, until a complete build rules it out as it would a use. It isn't one of the project's uses, but a removal would break the project all the same. So it's counted as breaking inside a library, even under `UPGRADED`, and no fix `frees` the project.
- A **complete** build compiled all of the project and its libraries. It replaces what was known about the features that its compiler can report, in its own configuration. It also drops their unreported uses from the unnamed one, so a project that starts to give names isn't left with stale uses. A **partial** one, such as an incremental or a failed build, only adds uses.
- A **configuration** tells apart builds that use different things, such as `linux` and `windows`. Its name is case-sensitive, and should stay the same from run to run, as a target's does. Reports with no name belong to the project's unnamed configuration, as does data saved before there were names. A project's uses are those of all its configurations together, each counted once.
- A **manual** build follows from something that a person did, including a CI run for their commit. An **automated** one, such as a nightly job, would have run anyway. A project is *active* for 90 days after its first build, a manual one, or an automated one that changes its uses. An automated build doesn't do that if the project has had the same one before, even if it now drops a use because its compiler or the list has changed. So jobs that undo each other's changes don't keep a project active. Libraries' versions play no part in that, so a job that only picks up other versions is repetition, unless one of them starts or stops using a feature.
- A **name** is made of letters, digits and `_-./:@+`, up to 64 bytes for a feature or a configuration, and 128 for a library.

## Questions
Send `LOGIN token` first. Where a question takes features and you name none, it's about all that are listed. `OK rows=n` is followed by n lines.

| Question | Answer |
|-|-|
| `SUMMARY` | How many projects are active, only `repeating`, or `dormant`. |
| `FEATURES` | The counts for removing each feature alone. |
| `BREAKS features…` | The counts for removing these together. |
| `ORDER features…` | A removal order, with running counts. Each step removes the feature that breaks the fewest more projects, and all that then come free. |
| `BEST n features…` | The n of these that break the fewest projects together. Among 20 or fewer, it tries every set and says `search=exact`. Among more, it says `search=approximate`, and is never worse than the start of `ORDER`. |
| `FIXES features…` | Up to 100 steps, each with libraries that should stop using these features, and how many more projects that `frees` or `may_free`. Libraries that only help together share a step. The steps go by the sum of the two, and no library or pair would have a larger sum for each library fixed. |
| `UNLISTED` | The 100 most used features that are reported but not listed. Look here for a misspelling. |
| `VERSIONS library features…` | Up to 100 versions of the library in which active projects use any of these features, as in `version=1.2.0 projects=3` or `version=unknown projects=1`. The most projects come first, then the newest version, with unknown as the oldest. The questions above go by a library's name alone. |
| `RELEASES` | Every record of a release, even if its feature is no longer listed, by library, version and feature, as in `library=json from=1.4.0 feature=goto behind=2 contradicted=1`. |
| `UPGRADED question` | What `FEATURES`, `BREAKS`, `ORDER`, `BEST` or `FIXES` would say if every use that a record covers were gone. Who is active, and who has had a complete build, stay the same. |

| Count | Projects |
|-|-|
| `broken` | Active ones that would break. It's `own` plus `library_only`. |
| `own` | Those whose own code would break. |
| `library_only` | Those that would break only inside their libraries. It goes by the uses reported so far, so a project's own code may not have been compiled yet. |
| `unsure` | Other active ones, which have had no complete build by a compiler that reports all of these features. A newly outdated feature looks unused, so read this before you trust a low `broken`. |
| `repeating` | Ones that would break, but whose builds in the last 90 days were all automated repetition. |
| `frees` | Active ones that this step of `FIXES` leaves with no use that would break, that have had a complete build by a compiler that reports all of the question's features, and that have none of those as a skipped feature. |
| `may_free` | The same, but with no such build, or with such a skipped feature, so they may need other fixes too. `FIXES` can't name a skipped line's library, and leaves it out of `still_waiting`. |
| `still_waiting` | Active ones of either kind with a use that would still break after this step, but only inside their libraries. |
| `behind` | Active ones with a use that this record covers. |
| `contradicted` | Active ones that use the record's feature in its library at its version, or a later one in its series. A project can be both this and `behind`. |

A refusal is `ERR reason`, and closes the connection. src/refusal.stet explains the reasons, apart from `too_long`, which is for a line. After `ERR try_later` or no reply, a report, `FIXED` or `UNFIXED` may or may not have been saved, and can be sent again.

## Recording a release
    FIXED library version features…
    UNFIXED library version features…

Both need a login and at least one feature. Once the change is on disk, they reply `OK records=n`, with the number now kept.
- A **series** is the versions with the same first number, or the same first two if the first is 0.
- `FIXED` records that the library is free of each feature from that version on, within that series. There's one record for each library, series and feature, and a later `FIXED` replaces it. The features have to be listed, but nobody need have reported the library.
- `UNFIXED` withdraws any records of those features, listed or not, in that library and series.
- A record **covers** a use of its feature in its library at an older version of the same series. An unknown version is never covered. A contradicted record still covers older versions, since anyone can send a report.

### From `FIXES` to `UPGRADED`
Say that you want to remove `goto`. Three projects use it in `json`, and one of those in `xml` too. First ask which libraries are in the way, and then which series of the first one need a fix:

    > FIXES goto
    OK rows=2
    fix=json frees=2 may_free=0 still_waiting=1 features=goto
    fix=xml frees=1 may_free=0 still_waiting=0 features=goto
    > VERSIONS json goto
    OK rows=2
    version=1.2.0 projects=2
    version=1.3.0 projects=1

They're all in 1.x, so one release will do. Once `json` has made it, record it:

    > FIXED json 1.4.0 goto
    OK records=1

`FIXES` and `BREAKS` still say what would break today. Put `UPGRADED` before them to see who is stuck even after an upgrade, and which fix to ask for next:

    > UPGRADED BREAKS goto
    OK broken=1 own=0 library_only=1 unsure=0 repeating=0
    > UPGRADED FIXES goto
    OK rows=1
    fix=xml frees=1 may_free=0 still_waiting=0 features=goto
    > RELEASES
    OK rows=1
    library=json from=1.4.0 feature=goto behind=3 contradicted=0

`behind` falls as projects upgrade. If `contradicted` rises, check the release, and correct its record with another `FIXED`, or withdraw it with `UNFIXED`.

`UPGRADED` takes the maintainers' word that a release is free of a feature. It can't know what other uses an upgrade would bring, in that library or in those that it depends on.

## Limits
- There can be 10,000 records. A `FIXED` that would leave more is refused whole, with `ERR too_many_records`.
- The list can have 256 features, and a project 2,000 uses. One address may add 20,000 projects, uses and skipped features an hour, which `--hourly-quota` changes. A use or a skipped feature counts against that in each configuration that it's new to, and dropping one is free. No report costs more than 2,001, and one that changes nothing spends nothing, whatever its reply.
- A project may have uses in 16 named configurations, and one that has no uses takes no room. A report that would leave it with more is refused whole, with `ERR too_many_configurations`, or `ERR too_many_uses` if it breaks both limits.
- Exactly two words after `IN` are a name and a version, since nothing tells `Google Test` from `json nightly`. So `IN Google Test` is `Google` at an unknown version, and isn't skipped.
- A `USE` line can have 256 bytes. A longer one gets its whole report refused with `ERR too_long`, even if its library's name is what makes it long.
- A project's skipped features don't count toward its limits of uses or configurations. Each is remembered in up to 17 configurations, and an unlisted one is only added while there are fewer than 16 in all. Past that, the line is still skipped, but costs no quota, and its feature isn't counted until a later build reports it again. Those limits never drop one that's remembered.
- Configurations don't expire. Retire one by a complete build of that name with no uses, from the project's newest compiler.
- For `unsure` and `frees`, a complete build in any configuration is enough, even if the others have only had partial builds.
- A report that has over 2,000 uses, or would leave its project with that many, gets `ERR too_many_uses`. Maintainers aren't told: such a project is missing from every count, even `unsure`, or keeps its old uses until it goes dormant. If it's yours, report your smaller libraries under one shared name to get it counted.
- Only a complete build drops a library's old versions, so a project whose builds are all partial gains uses with each upgrade.
- When a library version that a nightly job picks up starts or stops using a feature, that's a sign of life, since a report can't tell it from a person adding or dropping the library. So an abandoned project can be active for another 90 days, once for each such build.
- A project remembers an automated build for at least the next 256 different ones after each time that it runs, and keeps 512 at most. Apart from those, it remembers the last 256 that were signs of life. One that has been forgotten counts as new. Earlier releases of this server only remembered the signs of life, so after an upgrade, let the nightly jobs run before you change the list.
- A report that adds no use or skipped feature, but has a newer compiler or is an automated build to remember, costs as much quota as one use, unless it's the project's first build of the day.
- Reports are anonymous, so they can't be verified. Someone who makes up tokens can sway the counts, and someone who has a project's token can report as that project.
- There's no TLS. Behind a proxy that adds it, all clients share the proxy's quota.
- All projects are held in memory. In one run, 500,000 small ones took 560 MB, came in at 18,000 a second, and the slowest question took about 4 s. Reports are still taken during a question. With 300,000 projects of about 100 uses each, it took 3.4 GB, and `FIXES` took 32 s and 1.8 GB more. Those gave no names, and a use takes more room once a named configuration has it: the largest project takes 0.5 MB on disk with no names, and 2.1 MB with 16. Versions add up to 0.1 MB to that.
- A project with all the skipped features that it can keep took 24 KB of memory with 30 listed features, and 140 KB with 256, where a small one takes about 1 KB. The automated builds that it remembers take up to 24 KB more.
- Set `STET_MEMORY`, or the container's limit, to three times what the projects take, or more for `FIXES` if many libraries have only one user (bug 4 in REVIEWS.md). The log warns when they take half of it. At three quarters, reports that add data get `ERR try_later`, and most questions have their connection reset with no reply.

## What's proved
The proofs take the store's word for how its tables and changes work. They don't rule out a panic, such as from running out of memory.

**Reports**
- A project's id is the SHA-256 hash of its whole token. Recording a build gives that id one row, and touches no other.
- A report is only saved once its `END` has been read, with just the uses that its lines gave, and it's only acknowledged once the store has taken it. The rest of parsing, and that the store survives a crash, are only tested.
- Whatever bytes follow `IN`, they don't get a `USE` line refused, as long as it fits in 256 bytes. The line is skipped exactly when the name isn't allowed or over two words follow `IN`, and the reply gives the number of skipped lines exactly when there were any. That an odd version becomes unknown is only tested.
- A skipped line's feature is saved if it's listed. A configuration only loses a skipped feature, listed or not, to a complete build that doesn't report it, by a new enough compiler, and a named configuration only to a build of that name. That the build's own configuration gets a skipped feature, that it stops counting once none has it, and the limits on how many are kept, are only tested.
- Recording succeeds unless the project would have over 2,000 uses, or uses in over 16 named configurations, in which case no row changes. A report can also be refused before that, for its size or the quota, or by a failing disk. That a valid one gets past those is only tested.
- A report's address is charged once, in the change that saves it, for just what it costs at that moment. One that would leave its project as it is costs nothing. That a payment is undone when its report is refused or can't be saved is only tested.
- No report costs more than 2,001. One that costs nothing can't add a use or a skipped feature to any configuration of a known project. It only changes that project if it drops one of those or moves a date forward, and it may then also raise the project's newest compiler and be remembered as an automated build. The other costs, such as one for each thing that's added, are only tested. So are keeping each address's count, and not writing an unchanged project again.
- The saved row has all of the build's uses. A use is never dropped by a partial build, or by a compiler older than the first that's listed for its feature. A complete build by a new enough compiler drops the listed features' uses that it doesn't report, from its own configuration and the unnamed one. When a complete build drops an unlisted feature is only tested.
- A project's uses are just those that some configuration has. A use that was reported in a named configuration stays until a complete build of that same one. Configurations are told apart by 128 bits of their names' SHA-256 hashes, and getting from a name to its hash is only tested.
- A manual build makes a project active for 90 days. So does an automated one that changes which features the project uses, or where, unless the project remembers the same automated build. Any other automated build, such as one that only changes libraries' versions, doesn't extend a project's time as active. Which builds count as the same, including that versions play no part, and reading the day from the clock, are only tested.
- For at least 256 builds after an automated one, the same automated build is no sign of life, whatever has happened to its compiler, its name or the list of features.
- An automated rerun of a project's last build, even a manual one, is no sign of life, under the same name or a new one, and with whatever versions of its libraries. After a manual build, that only holds while the compiler and the list stay the same, since the first automated run is otherwise free to drop an old use.

**Releases**
- `FIXED` sets the records that it names, `UNFIXED` withdraws those that it names, and neither touches another record. The store can fail, but otherwise `UNFIXED` always succeeds, and `FIXED` is refused exactly when a feature is unlisted or there would be over 10,000 records. A refusal changes no record. Neither is acknowledged until the store has taken it. Parsing them is only tested.
- A use only becomes covered by a `FIXED` for its feature and library, at a newer version in the same series, and such a `FIXED` always covers it. A count that's given the records leaves out exactly the covered uses. That `UPGRADED` gives it the saved records is only tested.
- The records make no difference to any question but `UPGRADED` and `RELEASES`, or to a report's reply. That `FIXED` and `UNFIXED` leave the projects alone is only tested.

**Answers**

Under `UPGRADED`, these hold of the uses that aren't covered.
- A question's names select just those features, or all if there are none. They're refused exactly when one is unlisted.
- `broken` counts each active project that uses any of the features, or has one as a skipped feature, exactly once, and `own` counts just those of them whose own code does. Removing two sets together breaks at least as many as either, and at most their sum.
- `repeating` and `unsure` count just the projects that the table above describes.
- At each step of `FIXES`, `frees` and `may_free` together are exactly the active projects in which a saved use would break before that step, and none would after it. `frees` is just those that have had a complete build by a compiler that reports all of the features, and have none of those as a skipped feature. `still_waiting` is exactly the number in which a saved use would then still break, but only inside their libraries. The list only ends before its limit if nobody is left waiting.

These stop at the functions that count. That each question passes them the right values, and puts each number in the right field, is only tested.

**Privacy**
- No question is answered, and no release is recorded or withdrawn, until a token has passed the login check on that connection. That only maintainers' tokens pass it is only tested.
- The count in a report's reply, its refusal for too many uses or configurations and its cost in quota don't depend on any other project. This says nothing of timing, or of a quota that's shared by one address.

## What's only checked or tested
The store checks on every change that no project is forgotten.

These are only tested:
- The choices of `ORDER`, `BEST` and `FIXES`, the ties in `ORDER` and `FIXES`, the `features` of a fix, `SUMMARY`, `UNLISTED`, `VERSIONS`, `RELEASES` and the limits of 100 rows.
- That no token reaches the log, the disk or a reply, and that saved files are private to the server's user.
- Each address's quota, the timeouts, the settings, and that acknowledged reports and releases survive crashes and races.

The tests compare the answers with plain models, and test/run.py runs the built server with the largest list, reports, records and questions.

## How it's built
- **main** reads the settings, **talk** handles a connection, and **protocol** parses its lines, using **names**.
- **projects** merges a build into a project, **skipped_features** is what it keeps of skipped lines, **state** saves it, **quotas** limits each address, and **catalog** has the listed features.
- **releases** keeps the records, and **scope** says which uses a question counts.
- **survey** counts, and **backlogs** groups projects by the libraries that they wait for. **removal_order**, **best_set** and **library_fixes** search, and **queries** words the replies.
