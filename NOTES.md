# Notes

## Rules that must always hold
1. My project counts once, however often it builds, and however many configurations it has.
2. Only a complete build can show that my project has stopped using a feature, and only if its compiler is new enough to report that feature.
3. The number broken by a set of removals counts each affected project exactly once.
4. A job that repeats the same build doesn't make a project look alive, even under a new configuration's name.
5. A library fix is only said to free my project if nothing else in it would still break, and it has had a complete build by a compiler that reports all of the question's features.
6. A report that was acknowledged is never lost, and one that was cut off changes nothing.
7. Nobody can get my project's token from the server, and only maintainers can read the results.
8. A use that I reported under a configuration's name is only ever dropped by a complete build with that name.

## Other rules
- Reports take effect in the order that they're saved, and not the order that their builds began.
- A day is a UTC day by the server's clock. A project is active on the day of its last sign of life and the 89 after it.
- A newer compiler isn't a sign of life by itself, but a use that it's the first to report is.
- Two automated builds are the same if they report the same uses, whatever their configurations. A project remembers the last 256 that were signs of life, so an automated build that only goes back to one of those isn't one.
- A project is never deleted, even when memory is full. If a dormant one builds again, it still has its old uses.
- Reports aren't refused early to keep memory free for questions, so only more memory helps a full server.
- Uses of unlisted features are saved, and count as soon as the feature is listed. Until then, one is only dropped by a complete build whose compiler is as new as any that the project has used, in any configuration.
- A question that names an unlisted feature is refused, and a feature that's named twice counts once.
- A report that would take a project past its limit of uses or of configurations is refused whole. It may still count against the quota.
- A report that adds no project, and no use to its configuration, is taken even from an address that's over its quota, unless the project has already built that day and the report raises its newest compiler, or its newest for a complete build. That costs as much as one use. A restart resets the quotas.
- Libraries are told apart by name alone, and names are case-sensitive. Tokens aren't.
- In `ORDER`, a tie goes to the first feature by name. In `FIXES`, it goes to fewer libraries, and then by name.
- A request has 30 seconds to arrive, and a connection that's silent for a minute is closed.
