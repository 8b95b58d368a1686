// Which automated builds, or jobs, a project remembers. A job that it has had before is no sign of
// life, even if it changes the uses. Two jobs that disagree would do that every night, and one that
// changed nothing can drop a use under another compiler or list.
//
// A project keeps two lists of jobs, each with the latest first:
// - `recent_jobs` has every job, for at least `max_jobs` other ones after each time that it runs.
// - `counted_jobs` has the last `max_jobs` that were signs of life, so that jobs which change
//   nothing can't push those out.
part of projects

// A project may have this many jobs, and none of them is forgotten between its runs.
const max_jobs = 256

// Moving a job to the front of `recent_jobs` on every run would rewrite the row. So the list has
// twice the room, and a job is only added again once it's no longer in the front half.
const max_recent_jobs = 2 * max_jobs

fn Project.has_in_front_half(self, job: Digest) -> Bool {
  @recent_jobs.first_items(max_jobs).has(job)
}

pub fn Project.has_had(self, job: Digest) -> Bool {
  @recent_jobs.has(job) or @counted_jobs.has(job)
}

// Returns whether a build would be added to `recent_jobs`.
pub fn Project.needs_to_remember(self, build: Build) -> Bool {
  build.header.trigger is :automated and not @has_in_front_half(build.digest())
}

fn Project.remember(edit self, job: Digest, is_sign_of_life: Bool) {
  if not @has_in_front_half(job) { push_front(edit @recent_jobs, job, max_recent_jobs) }
  if is_sign_of_life { push_front(edit @counted_jobs, job, max_jobs) }
}

// This forgets the oldest job if the list is full.
fn push_front(edit jobs: List<Digest>, job: Digest, max_size: Size) {
  jobs.truncate(max_size - 1)
  jobs.insert(0, job)
}
