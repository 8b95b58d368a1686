# Notes

## Open questions about the spec
- **What if one project's complete builds disagree, as on Linux and on Windows?** Here, each replaces the other's uses, so only the latest is counted, and `broken` can miss the project with no `unsure` to show it. Sending them all as partial builds avoids that, but then no use is ever dropped. To tell them apart, a report would have to name its configuration.
- **Should `FIXES` count a project that has had no complete build by a compiler that reports the features?** Here it does, by the uses that are known. So rule 5 holds only as far as the reports go, and `FIXES` has no `unsure` to show that. Such a project is also counted as `library_only`, though its own code may not have been compiled. The alternative is to leave it out of `frees`, and count it apart.

## Rules that must always hold
1. My project counts once, however often it builds.
2. Only a complete build can show that my project has stopped using a feature.
3. The number broken by a set of removals counts each affected project exactly once.
4. A job that repeats the same build doesn't make a project look alive.
5. A library fix is only said to free my project if nothing else in it would still break.
6. A report that was acknowledged is never lost, and one that was cut off changes nothing.
7. Nobody can get my project's token from the server, and only maintainers can read the results.

## Other rules
- Reports take effect in the order that they're saved, and not the order that their builds began.
- A day is a UTC day by the server's clock. A project is active on the day of its last sign of life and the 89 after it.
- A newer compiler isn't a sign of life by itself, but a use that it's the first to report is.
- Two automated builds are the same if they report the same uses. A project remembers the last 256 that were signs of life, so an automated build that only goes back to one of those isn't one.
- A project is never deleted, even when memory is full. If a dormant one builds again, it still has its old uses.
- Reports aren't refused early to keep memory free for questions, so only more memory helps a full server.
- Uses of unlisted features are saved, and count as soon as the feature is listed. Until then, one is only dropped by a complete build whose compiler is as new as any that the project has used.
- A question that names an unlisted feature is refused, and a feature that's named twice counts once.
- A report that would take a project past its limit of uses is refused whole. It may still count against the quota.
- A report that adds no project and no use is taken even from an address that's over its quota, unless the project has already built that day and the report raises its newest compiler, or its newest for a complete build. That costs as much as one use. A restart resets the quotas.
- Libraries are told apart by name alone, and names are case-sensitive. Tokens aren't.
- In `ORDER`, a tie goes to the first feature by name. In `FIXES`, it goes to fewer libraries, and then by name.
- A request has 30 seconds to arrive, and a connection that's silent for a minute is closed.
