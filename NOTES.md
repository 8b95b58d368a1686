# Notes

## Open questions
None.

## Rules that must always hold
1. My project counts once, however often it builds, and however many configurations it has.
2. The number broken by a set of removals counts each affected project exactly once, even if only a skipped feature affects it.
3. A use or a skipped feature of mine is only dropped by a complete build that doesn't report it, and whose compiler is new enough to have done so. If I reported it under a configuration's name, that build has to have the same name.
4. A job that repeats the same build doesn't make my project look alive, whatever happens to its configuration's name, its compiler, the list or my libraries' versions. If it picks up a version that starts or stops using a feature, that's a sign of life, once for each such build.
5. A library fix is only said to free my project if nothing else in it would still break, including a skipped feature, and it has had a complete build by a compiler that reports all of the question's features. Under `UPGRADED`, that's once it has taken the recorded releases.
6. `UPGRADED` only leaves out my use if a maintainer has recorded a newer release, in the same series of that library, as free of that feature.
7. A report that was acknowledged is never lost, and one that was cut off changes nothing.
8. A library's odd name or version doesn't keep the rest of my report from being counted, as long as its line fits in 256 bytes. The reply tells me whenever a line was skipped.
9. Nobody can get my project's token from the server, and only maintainers can read the results, or record or withdraw a release.
10. My address only pays for what its reports change, and can't keep the disk busy for free.

## Other rules
README.md gives the main ones.

### Requests
- A request has 30 seconds to arrive, and a connection that's silent for a minute is closed.
- Names and a maintainer's token are case-sensitive. A project's token isn't.
- A version is its three numbers, so `1.02.0` is `1.2.0`, and is shown that way.
- Only a `USE` line's library may have an odd name or version, and bytes that aren't UTF-8 count as odd. A bad feature name there gets `bad_name`, or `bad_request` if it isn't UTF-8 or over two words follow `IN`.
- A malformed request is refused as such even without a login. After that `denied` comes first, then `not_listed`, and then `too_many_records`.
- A report that lists over 2,000 uses gets `too_many_uses`. For any other, `over_quota` comes first, then `too_many_uses`, and then `too_many_configurations`. A configuration with no uses takes no room.

### Uses and skipped features
- Reports take effect in the order that they're saved, and not the order that their builds began.
- Uses of unlisted features are saved, and count as soon as the feature is listed. Until then, one is only dropped by a complete build whose compiler is as new as any that the project has used, in any configuration.
- Skipped features don't count toward the limits of uses or configurations. They're no sign of life, and `UNLISTED` doesn't show them.
- A skipped feature is remembered in up to 17 configurations, and an unlisted one is only added while the project has fewer than 16 in all. Past that, its line is still skipped, but costs nothing, and isn't counted until a later build reports it again. These limits never drop one that's remembered.
- A report with over 16 skipped features may not drop an unlisted one that another report added while it was being sent. The next complete build does.

### Signs of life
- A day is a UTC day by the server's clock. A project is active on the day of its last sign of life and the 89 after it.
- A dormant project that builds again still has its old uses.
- A newer compiler isn't a sign of life by itself, but a use that it's the first to report is.
- Two automated builds are the same if they report the same uses, whatever their compilers, their configurations, their skipped lines and their libraries' versions, and whether they're complete or partial.
- A project remembers an automated build for at least the next 256 different ones after each time that it runs, and keeps 512 at most. Apart from those, it remembers the last 256 that were signs of life. One that has been forgotten counts as new.

### The quota
- A report that adds nothing still costs one if it's an automated build to remember, or if it raises the project's newest compiler, or its newest for a complete build. That's free on the project's first build of the day.
- A report that costs nothing is taken even from an address that's over its quota.

### Questions and releases
- A feature that's named twice counts once.
- In `ORDER`, a tie goes to the first feature by name. In `FIXES`, whose steps go by `frees` plus `may_free`, it goes to fewer libraries, and then by name. In `VERSIONS`, it goes to the newest version, with unknown as the oldest.
- `UPGRADED` doesn't change who is active, or who has had a complete build.
- `FIXED` and `UNFIXED` need at least one feature, and reply with the number of records once the change is on disk. Nobody need have reported the library.
- A record outlasts its feature's place in the list, so `RELEASES` still shows it and `UNFIXED` can withdraw it.
- `RELEASES` goes by library, version and feature. A project can be both `behind` and `contradicted` for one record.
