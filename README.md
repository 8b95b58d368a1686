# What Can We Remove

This TCP server helps the maintainers of a programming language to remove outdated features without stranding its users. The maintainers list the features that they'd like to remove. With each project's consent, its compiler sends an anonymous report of which ones the project uses, in its own code and in its libraries. The maintainers can then ask what a removal would break, which features to remove first, and which libraries need a fix.

## Try it
Run this in bash, from the top of this repository. It builds the server, lists three features, sends one report and asks two questions.

```bash
stet build
echo '{"goto": "1.0.0", "octal": "1.0.0", "with": "2.0.0"}' > features.json
TOKEN=$(od -An -N16 -tx1 /dev/urandom | tr -d ' ')
MAINTAINERS=ann:$TOKEN tmp/main --listen 127.0.0.1:7400 --features features.json &
until exec 3<>/dev/tcp/127.0.0.1/7400; do sleep 0.1; done 2>/dev/null

cat >&3 <<EOF
BUILD 0123456789abcdef0123456789abcdef 2.1.0 complete manual
USE goto IN json
USE octal IN json
END
LOGIN $TOKEN
ORDER
FIXES
EOF
head -n 7 <&3
kill $!
```

The server says that it's listening, and logs a few notes about its new data folder. Its replies are:

```text
OK uses=2
OK
OK rows=2
remove=with broken=0 own=0 library_only=0 unsure=0 repeating=0
remove=goto,octal broken=1 own=0 library_only=1 unsure=0 repeating=0
OK rows=1
fix=json frees=1 may_free=0 still_waiting=0 features=goto,octal
```

So `with` can go first, since it breaks nobody. Removing `goto` and `octal` would break one project, but only inside a library, and fixing `json` would free it.

The main rules for merging reports and counting projects are proved. The choice of an order or a fix, and surviving a crash, are only tested.

Read on as [a compiler's author](#for-a-compilers-author), [a maintainer](#for-a-maintainer) or [an operator](#for-an-operator), or see [what's proved](#whats-proved-and-whats-only-tested) and [how the code is laid out](#how-the-code-is-laid-out).

## For a compiler's author
Send one report for each build, and end every line with a newline.

    BUILD token version complete|partial manual|automated [configuration]
    USE feature                         for each feature that the project's own code uses
    USE feature IN library [version]    for each use inside a library
    END

Once the report is on disk, the server replies `OK uses=n`, with the number of uses that the project now has. A refusal is `ERR reason`, and closes the connection. [src/refusal.stet](src/refusal.stet) explains the reasons. After `ERR try_later` or no reply, the report may or may not have been saved, and it's safe to send it again.

### The BUILD line
- The **token** is 16 random bytes in hexadecimal. Make it once, when the project consents, and send it from all of the project's checkouts.
- The compiler's **version** is three numbers. A prerelease should send the last release whose warnings it has all of.
- A **complete** build compiled the whole project and its libraries. It replaces what was known about the features that its compiler can report. A **partial** build, such as an incremental or a failed one, only adds uses.
- A **manual** build follows from something that a person did, including a CI run for their commit. An **automated** one, such as a nightly job, would have run anyway.
- A **configuration** tells apart builds that use different things, such as `linux` and `windows`. Keep its name the same from run to run.

A project's uses are those of all its configurations together, each counted once. Reports with no name belong to its unnamed configuration. A complete build drops uses from its own configuration and from the unnamed one, so a project that starts to give names keeps nothing stale. This means that a project that names only some of its targets can lose the unnamed ones' uses to a named complete build that doesn't report them.

Configurations don't expire. To retire one, send a complete build of that name with no uses, from the project's newest compiler.

### The USE lines
A name is made of letters, digits and `_-./:@+`. A feature's or a configuration's can have 64 bytes, and a library's 128.

A library's version is three numbers. If it's missing or is any other word, such as `1.3.0-rc1`, the version is unknown. Each version makes a separate use, and so does the unknown one. A project whose builds are all partial therefore gains uses with each upgrade.

A line is **skipped** if its library's name isn't allowed, as in `USE goto IN café`, or if more than two words follow `IN`. The rest of the report is taken, and the reply ends with `skipped=k`, which counts every such line. Exactly two words are always a name and a version, so `IN Google Test` means `Google` at an unknown version.

The server remembers a skipped line's feature without its library, until a complete build rules it out as it would a use. This **skipped feature** isn't one of the project's uses, but removing it would still break the project.

Anything else that's wrong with a line gets the whole report refused. That includes a `USE` line of over 256 bytes, which gets `ERR too_long`.

### Limits on a report
- A report or a project can have 2,000 uses. Past that, the report gets `ERR too_many_uses`. To get a larger project counted, report its smaller libraries under one shared name.
- A project can have uses in 16 named configurations. A report that would leave it with more gets `ERR too_many_configurations`.
- Each address has [a quota](#the-quota) for what it adds. A report that would overspend it gets `ERR over_quota`.

## For a maintainer
Send `LOGIN token`, and then ask any of these questions. If you name no features, a question is about all that are listed, and if you name an unlisted one, it's refused. A reply of `OK rows=n` is followed by n lines.

| Question | Answer |
|-|-|
| `SUMMARY` | How many projects are active, repeating or dormant. |
| `FEATURES` | The counts for removing each feature alone. |
| `BREAKS features…` | The counts for removing these features together. |
| `ORDER features…` | A removal order, with running counts. Each step removes the feature that breaks the fewest more projects, and all that then break no more. |
| `BEST n features…` | The n of these features that break the fewest projects together. Among 20 or fewer, it says `search=exact`. Among more, it says `search=approximate`, and is never worse than the start of `ORDER`. |
| `FIXES features…` | Up to 100 steps, each with the libraries to fix next. Libraries that only help together share a step. No other library or pair would help more projects for each library fixed. |
| `UNLISTED` | The 100 most used features that are reported but not listed. Look here for a misspelling. |
| `VERSIONS library features…` | The 100 most used versions of the library in which active projects use these features. The questions above go by a library's name alone. |
| `RELEASES` | Every release that you've recorded, with its counts. |
| `UPGRADED question` | What `FEATURES`, `BREAKS`, `ORDER`, `BEST` or `FIXES` would say if every project took the recorded releases. |

### Which projects count
A project is **active** for 90 days after a sign of life. That's its first build, a manual build, or an automated one that changes which features it uses, or where. An automated build that the server remembers from before isn't a sign of life, and nor is one that only picks up other versions of its libraries.

After that, a project is **repeating** if it has built in the last 90 days, and **dormant** if it hasn't.

| Count | Projects |
|-|-|
| `broken` | The active ones that would break. It's `own` plus `library_only`. |
| `own` | Those whose own code would break. |
| `library_only` | Those that would break only inside their libraries, as far as their reports show. A skipped feature counts as inside a library, even under `UPGRADED`. |
| `unsure` | The other active ones, if they've had no complete build by a compiler that reports all of these features. A newly outdated feature looks unused, so read this before you trust a low `broken`. |
| `repeating` | The repeating ones that would break. |
| `frees` | The active ones that this step of `FIXES` leaves with no use that would break. They've had a complete build by a compiler that reports all of the features, and have none of those as a skipped feature. |
| `may_free` | The same, but without such a build, or with such a skipped feature. They may need other fixes too. |
| `still_waiting` | The active ones with a use that would still break after this step, but only inside their libraries. It leaves out skipped features. |

### Recording a library's release
Say that you want to remove `goto`. Three projects use it in `json`, and one of those uses it in `xml` too. Ask which libraries are in the way, and which versions of the first one need a fix:

    > FIXES goto
    OK rows=2
    fix=json frees=2 may_free=0 still_waiting=1 features=goto
    fix=xml frees=1 may_free=0 still_waiting=0 features=goto
    > VERSIONS json goto
    OK rows=2
    version=1.2.0 projects=2
    version=1.3.0 projects=1

They're all in 1.x, so one release will do. Once `json` has made it, record it, and see who would be stuck even after an upgrade:

    > FIXED json 1.4.0 goto
    OK records=1
    > UPGRADED FIXES goto
    OK rows=1
    fix=xml frees=1 may_free=0 still_waiting=0 features=goto
    > RELEASES
    OK rows=1
    library=json from=1.4.0 feature=goto behind=3 contradicted=0

`FIXED library version features…` records that the library is free of those listed features from that version on, within its **series**. A series is the versions with the same first number, or the same first two if the first is 0. There's one record for each library, series and feature, so a later `FIXED` replaces it. `UNFIXED`, with the same words, withdraws it. Both need a login, and are safe to send again. A `FIXED` that would leave over 10,000 records is refused whole.

A record **covers** a use at an older version of its series, but never one at an unknown version. `UPGRADED` leaves out the covered uses, and the plain questions still say what would break today.

`behind` counts the active projects with a covered use, and falls as they upgrade. `contradicted` counts those that use the feature at the recorded version, or a later one in its series. If it rises, check the release. The record stands until you change it, since anyone can send a report.

### Where the counts can mislead
- Reports are anonymous, so they can't be verified. Someone who makes up tokens can sway the counts, and someone who has a project's token can report as that project.
- You aren't told of reports that were refused for the quota, for too many configurations or for too many uses. Such a project is missing from every count, even `unsure`, or keeps its old uses.
- For `unsure` and `frees`, one complete build in any configuration is enough. It never gets too old, and the empty one that retires a configuration counts.
- If a nightly job picks up a library version that starts or stops using a feature, that's a sign of life. So an abandoned project can be active for another 90 days, once for each such build.
- `UPGRADED` takes your word that a release is free of a feature. It can't know what other uses an upgrade would bring.

## For an operator
Start the server as in [Try it](#try-it), with these settings. Restart it after you change the list.

| Setting | What it gives |
|-|-|
| `--listen` | The address that compilers and maintainers connect to. |
| `--features` | The list, which is a JSON file of up to 256 features. Each has the first compiler version that reports it. |
| `--data` | The folder that holds the reports. It's `data` by default. |
| `--hourly-quota` | What one address may add in an hour. It's 20,000 by default. |
| `MAINTAINERS` | An environment variable of `name:token` pairs, with commas between them. |

There's no TLS. Behind a proxy that adds it, all clients share the proxy's quota.

Keep the server's clock right. A build made while it's far ahead keeps its project active until 90 days after that date.

### The quota
A new project costs one, and so does each use or skipped feature that's new to its configuration. Dropping one is free. No report costs more than 2,001, and one that changes nothing spends nothing, whatever its reply. A restart resets the quotas.

### Memory
All projects are held in memory, and none is ever deleted. Set `STET_MEMORY`, or the container's limit, to at least three times what the projects take. The log warns when they take half of the limit. At three quarters, reports that add data get `ERR try_later`, and most questions have their connection reset with no reply. Only more memory helps then.

`FIXES` can need more than three times the projects' memory. With 40,000 projects of 40 uses, it needed four times when half of the uses were in libraries with one user, and five times when all were.

These measurements give an idea of the sizes:
- 500,000 small projects took 560 MB, and came in at 18,000 a second. The slowest question took about 4 s, and reports are still taken during a question.
- 300,000 projects of about 100 uses took 3.4 GB. `FIXES` took 32 s, and 1.8 GB more.
- The largest project takes 0.5 MB on disk with no named configurations, and 2.1 MB with 16. Versions add up to 0.1 MB.
- A project's skipped features can take 24 KB of memory with 30 listed features, and 140 KB with 256. The automated builds that it remembers can take 24 KB.

### Data from earlier releases
Uses that were saved before there were configurations belong to the unnamed one, and those from before there were versions have an unknown version. Earlier releases also remembered fewer automated builds, so after an upgrade, let the nightly jobs run before you change the list.

## What's proved, and what's only tested
`stet prove` checks the proofs, which hold for every input. They take the store's word for how its tables work, and they don't rule out a panic, such as from running out of memory.

`stet test --scripts` runs the tests. They compare the answers with plain models, simulate crashes and races, and run the built server on the largest inputs. The store also checks on every change that no project is forgotten.

### Reading and saving a report
These are proved:
- A project has one row, under the SHA-256 hash of its token, and its reports touch no other row.
- A report is only saved once its `END` has been read, with just the uses that its lines gave. It's only acknowledged once the store has taken it.
- No bytes after `IN` get a line refused, if it fits in 256 bytes. It's skipped exactly when its library's name isn't allowed or over two words follow `IN`, and the reply counts the skipped lines.
- Merging a report fails exactly when its project would have too many uses or configurations, and no row changes then.
- An address is charged once, for just what its report costs at that moment. That's at most 2,001, and nothing if the project would stay as it is.
- A free report adds no use or skipped feature to a known project. It only changes that project if it drops something or moves a date forward.

The rest of parsing, that a valid report gets as far as being merged, the timeouts, the settings, and surviving crashes and races are only tested. So are the other costs, keeping each address's count, undoing a refused report's payment, and not rewriting an unchanged project.

### Merging builds
These are proved:
- The saved project has every use that the build reported, and every listed feature of its skipped lines.
- Only a complete build that doesn't report it drops a use or a skipped feature, and for a listed feature its compiler has to be new enough. If it was reported under a name, the build has to have that name.
- Such a build does drop a listed feature's use from its own configuration and the unnamed one. A project's uses are just those that some configuration has.
- A manual build makes a project active for 90 days. An automated one does so exactly if it's the first build, or if it changes which features are used, or where, and isn't remembered.
- An automated build is remembered for at least 256 more builds, whatever happens to its compiler, its name or the list.
- An automated rerun of the last build, even of a manual one, is no sign of life while the compiler and the list stay the same. It may have a new name, and other versions of its libraries.

Which automated builds count as the same, reading the day from the clock, and turning a configuration's name into the 128-bit hash that stands for it are only tested. So are when an unlisted feature is dropped, that a build's own configuration gets a skipped feature, that it stops counting once none has it, and the limits on skipped features.

### Answers
These are proved, and under `UPGRADED` they hold of the uses that aren't covered:
- A question is about just the features that it names, or all if it names none. Its names are refused exactly when one is unlisted.
- `broken` counts each affected project exactly once. Removing two sets together breaks at least as many as either, and at most their sum.
- `own`, `unsure`, `repeating`, `frees`, `may_free` and `still_waiting` count just the projects that [the table](#which-projects-count) describes. `FIXES` only ends before its limit if nobody is left waiting.

These proofs stop at the functions that count. That each question passes them the right values, and puts each number in the right field, is only tested. So are the choices and ties of `ORDER`, `BEST` and `FIXES`, the `features` of a fix, the limits of 100 rows, and all of `SUMMARY`, `UNLISTED`, `VERSIONS` and `RELEASES`.

### Releases
These are proved:
- `FIXED` and `UNFIXED` change just the records that they name, and aren't acknowledged until the store has taken them.
- Unless the store fails, `UNFIXED` succeeds, and `FIXED` is refused exactly for an unlisted feature or too many records. A refusal changes no record.
- A use becomes covered exactly by a `FIXED` for its feature and library, at a newer version in its series. A count that's given the records leaves out exactly the covered uses.
- The records make no difference to a report's reply, or to any question but `UPGRADED` and `RELEASES`.

That `UPGRADED` is given the saved records, and that `FIXED` and `UNFIXED` are parsed correctly and leave the projects alone, is only tested.

### Privacy
These are proved:
- No question is answered, and no record is changed, until a token has passed the login check on that connection.
- A report's count of uses, its cost and its refusal for too many uses or configurations don't depend on any other project. This says nothing of timing, or of a quota that one address shares.

It's only tested that just the maintainers' tokens pass the check, that no token reaches the log, the disk or a reply, and that saved files are private to the server's user.

## How the code is laid out
[NOTES.md](NOTES.md) has the rules that must always hold, and the finer ones that this page leaves out. The modules are in src/:
- **main** reads the settings, and **catalog** has the list. **talk** handles a connection, and **protocol** parses its lines, using **names**.
- **builds** says what a report holds, using **headers**, **configurations** and **uses**. **skipped_features** has the rules for skipped lines.
- **projects** merges a build into a project. Its parts in src/projects/ keep each configuration's uses, remember jobs, judge who is active, and prove rules about histories of builds.
- **state** saves the projects, **quotas** charges for reports, and **releases** keeps the records.
- **census**, **survey** and **backlogs** count projects, and **scope** says which uses count. **removal_order**, **best_set** and **library_fixes** search, and **queries** words the replies.

A module's own tests are beside it. src/scenes/ tests the whole server, with a file for each subject, and test/run.py runs the built program.
