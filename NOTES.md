# Notes

## Open questions about the spec
- **What does discounting automated repetition mean, beyond counting a project once?** Here, an automated build that changes none of a project's uses doesn't keep the project active. So an abandoned project with a nightly job drops out of the counts, but so does a live one that only ever sends such builds. Those projects are shown beside the counts, as `repeating`.
- **How long is a project active?** Here, for 90 days.
- **Can every complete build show that a feature is no longer used?** Here, not one whose compiler is too old to report that feature, since its silence says nothing.
- **Who may read the results?** Here, only maintainers who have a token, since a private library's name could identify a project.

## Rules that must always hold
1. My project counts once, however often it builds.
2. Only a complete build can show that my project has stopped using a feature.
3. The number broken by a set of removals counts each affected project exactly once.
4. A job that repeats the same build doesn't make a project look alive.
5. A library fix is only said to free my project if nothing else in it would still break.
6. A report that was acknowledged is never lost, and one that was cut off changes nothing.
7. Nobody can get my project's token from the server, and only maintainers can read the results.
