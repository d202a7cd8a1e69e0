// What the server saves, and the rules that it follows. Rows are held in memory, and each change is
// synced to a log on disk before the reply is sent.
import time { Date }
import tzdata
import server/members
import server/private_rows { Private }
import server/saved_state
import server/store
import ../share/clock { Span, Weekday }
import ./commitments_spec
import ./fit_spec
import ./matching { Stop }
import ./misfits
import ./request { Need, Request, RequestIndexes }
import ./roles { Role }
import ./rules
import ./schedule_spec { are_lifts_within_jobs, has_no_double_booking }
import ./travel { DriveMinutes, Place, Travel }
import ./trip_changes
import ./visits { Visit, VisitIndexes, VisitKey }

// A form shows the message that follows each `where`.
pub type UserName = Text
  where not it.is_blank() and it.char_count() <= 100, "Enter a name of up to 100 characters."

pub type DistrictName = Text
  where not it.is_blank() and it.char_count() <= 40, "Enter a name of up to 40 characters."

pub type JobTitle = Text
  where not it.is_blank() and it.char_count() <= 80, "Say what the job is, in up to 80 characters."

pub type Address = Text where it.char_count() <= 200, "Keep this to 200 characters."
pub type JobNotes = Text where it.char_count() <= 1_000, "Keep the notes to 1,000 characters."

// A technician sets out from their base district when their hours begin, and is back when they end.
pub data Shift { base_id: Text, hours: Span, weekdays: List<Weekday> }

// `booked` has the times that a dispatcher gave it, while reports have left it at others.
pub data Job {
  technician_id: Text,
  date: Date,
  span: Span,
  district_id: Text,
  booked: Span? = none,
}

pub fn Job.as_booked(self) -> Span { @booked else @span }

// The job as it is once a report has given it those times.
pub fn Job.retimed(self, span: Span) -> Job {
  Job { ..self, span, booked: if span == @as_booked() { none } else { @as_booked() } }
}

pub fn Job.stop(self, id: Str) -> Stop {
  Stop { id, span: @span, place: Place { district_id: @district_id, job_id: id } }
}

pub fn Job.holds(self, need: Need) -> Bool {
  (@technician_id, @date, @district_id) == (need.requester_id, need.date, need.district_id)
    and @span.covers(need.span)
}

pub data JobIndexes {
  date: store.Index<Date>,
  day: store.Index<(Date, Text)>,
  district: store.Index<Text>,
}

pub JobIndexes is store.Indexes<Text, Job> {
  fn add_keys(edit self, _id: Text, job: Job) {
    @date.add(job.date)
    @day.add((job.date, job.technician_id))
    @district.add(job.district_id)
  }
}

// What a job is and who it's for. It's kept apart from the Job, so that matching never reads it.
pub data Worksheet { title: JobTitle, address: Address, notes: JobNotes }

pub type State {
  // By user id. Show these to others, and not email addresses.
  pub names: store.Table<Text, UserName> = store.Table(),
  pub districts: store.Table<Text, DistrictName> = store.Table(),                // by id
  pub drives: store.Table<(Text, Text), DriveMinutes> = store.Table(),           // by `travel.pair`
  pub shifts: store.Table<Text, Shift> = store.Table(),                          // by user id
  pub jobs: store.Table<Text, Job, store.InMemory, JobIndexes> = store.Table(),  // by id

  // By job id. Each one's owner is the job's technician.
  pub worksheets: store.Table<Text, Private<Worksheet>> = store.Table(),
  pub requests: store.Table<Text, Request, store.InMemory, RequestIndexes> = store.Table(),
  pub visits: store.Table<VisitKey, Visit, store.InMemory, VisitIndexes> = store.Table(),
  pub zone: Text = "UTC",
}

pub State is store.Tables

pub fn State.clock(self, now: Moment) -> clock.Reading {
  claim tzdata.load(@zone)?.to_local(now) is some(there)
    and result.date == there.date
    and result.minute == 60 * there.time.hour + there.time.minute

  zone = tzdata.load(@zone) else panic("a time zone is looked up before it's saved")
  local = zone.to_local(now)
  clock.Reading { date: local.date, minute: clock.minute_of(local.time) }
}

pub fn State.district_name(self, id: Str) -> Text {
  @districts.get(id) else panic("a district isn't removed while it's in use")
}

// Only for a request that hasn't been canceled.
pub fn State.job_of(self, need: Need) -> Job {
  @jobs.get(need.job_id) else panic("deleting a job cancels its requests")
}

pub fn State.travel(self) -> Travel { Travel { minutes: copy @drives } }

pub const database = saved_state.Database<State>.new()

// Users sign in with an email address that they've shown is theirs. Their session is in a cookie.
pub const store_options: saved_state.Options = saved_state.Options {
  members: members.Options {
    token_transport: :cookie,
    names: :confirmed_emails,
    // So that an admin who leaves can be removed by another. Any admin can then demote or disable
    // the rest, so say that in your README.
    top_role: Role.admin.rank(),
  },
}

pub State is saved_state.Stored {
  keeps_members = true
  keeps_jobs = true
  staff_role = Role.dispatcher.rank()  // The lowest rank for an export that takes `Staff`.

  fn add_to_change(before: State, edit after: State, edit tx: saved_state.Tx) {
    trip_changes.mail_earlier_starts(before, after, edit tx)
    misfits.mail_technicians(before, after, edit tx)
  }

  // This runs after every change, whichever mutation made it. If a rule is broken, nothing is
  // saved. rules.stet has the tests themselves, and state.tests breaks each one on purpose.
  //
  // The numbers are those in NOTES.md. `invariants` has rules 2 and 6. These are checked elsewhere,
  // since they aren't about how the rows change:
  // - Rule 5, the ranking: the claims on `shortlist.show`.
  // - Rule 11, a customer's details: the claims on `access.worksheet` and in main.stet.
  // - Rule 12, what a technician sees: the claims on `my_day.show` and `inbox.show`, and
  //   access.tests.
  // - Rule 13, invitations and roles: account.tests and people.tests.
  // - Rule 17, "Nobody came": the claims on `summary.of`.
  // - Rule 18, no customer in a mail: the claims in main.stet, and random_day.tests.
  // - Rule 19, a helper's mail: updates.tests and trip_changes.tests.
  // - Rule 20, a technician's mail: misfits.tests.
  //
  // A rule is both tested as a change is saved and proved of every mutation, in one of two shapes:
  // - `keeps_rule`, where what's proved is just what's tested.
  // - `guard_rule` and a `proved require` of its own, where the proof has to assume that the rows
  //   were sound before the change, as `invariants` shows that they are.
  //
  // package.stet stops the server from skipping a proof, but state.tests has to skip them, since it
  // breaks the rules. `keeps_rule` allows for that itself, and any other `proved require` needs
  // `if not tx.skips_proof`.
  fn rules(before: State, after: State, edit tx: saved_state.Tx) {
    is_dispatcher = tx.role >= Role.dispatcher.rank()
    now = before.clock(tx.now)

    // ## Who may change what

    // Rule 13. Of the checks here, only this one isn't proved.
    only_own_name = after.names.all_changes(before.names, (id, _, _) => id == tx.user_id)
    tx.guard_rule("only a dispatcher can set someone else's name", only_own_name or is_dispatcher)

    // Rule 10. The first lets a job's times change, and the second says how.
    kept_plan = tx.keeps_rule(
      "only a dispatcher changes the plan",
      is_dispatcher or rules.is_plan_at_most_retimed(before, after),
    )
    proved require kept_plan

    only_reports = is_dispatcher or rules.are_jobs_only_reported(before, after, tx.user_id, now)
    tx.guard_rule("a technician changes a job only by reporting an end", only_reports)
    if not tx.skips_proof {
      proved require if has_no_double_booking(before) { only_reports }
    }

    // Rule 9
    kept_own_requests = tx.keeps_rule(
      "only its technician or a dispatcher manages a request",
      is_dispatcher or rules.are_requests_own(before, after, tx.user_id),
    )
    proved require kept_own_requests

    // Rule 8
    kept_consent = tx.keeps_rule(
      "only the colleague who was asked can accept",
      rules.is_help_willing(before, after, tx.user_id),
    )
    proved require kept_consent

    // Rule 15
    kept_to_staying_on = tx.keeps_rule(
      "accepted help changes only by its helper staying on",
      rules.is_help_only_stayed_on(before, after, tx.user_id, now),
    )
    proved require kept_to_staying_on

    // Rule 8
    kept_question = tx.keeps_rule(
      "a question isn't changed while it waits",
      rules.are_questions_unchanged(before, after),
    )
    proved require kept_question

    // Rule 9
    keeps_strangers_out = is_dispatcher or rules.are_strangers_kept_out(before, after, tx.user_id)
    tx.guard_rule("a stranger can't reopen a request", keeps_strangers_out)
    if not tx.skips_proof {
      proved require if has_no_double_booking(before) { keeps_strangers_out }
    }

    // ## What a helper can be relied on for

    // Rules 1 and 3
    kept_fit =
      tx.keeps_rule("help is accepted only if it fits", rules.does_new_help_fit(before, after, now))
    proved require kept_fit

    // That test asks the matcher. This asks the words of SPEC.md.
    if not tx.skips_proof {
      proved require fit_spec.can_new_helpers_come(before, after, now)
    }

    // Rule 4
    tx.guard_rule("no change strands a helper", rules.is_nobody_stranded(before, after, now))
    if not tx.skips_proof {
      proved require if has_no_double_booking(before) {
        commitments_spec.strands_nobody(before, after, now)
      }
    }

    // Rule 4
    leaves_time = rules.is_time_left_to_set_out(before, after, now)
    tx.guard_rule("a new plan leaves a helper time to set out", leaves_time)
    if not tx.skips_proof {
      proved require if has_no_double_booking(before) {
        commitments_spec.new_plans_leave_time(before, after, now)
      }
    }

    // Rule 16
    kept_lifts_under_way = tx.keeps_rule(
      "deleting a job ends no lift that's under way at another",
      rules.do_deletions_spare_lifts(before, after, now),
    )
    proved require kept_lifts_under_way

    // Rule 14
    kept_from_leavers = tx.keeps_rule(
      "leaving the crew releases one's helpers",
      rules.is_nobody_sent_to_leavers(before, after, now),
    )
    proved require kept_from_leavers

    // Rule 14
    kept_to_crew = tx.keeps_rule(
      "nobody is asked to help someone who isn't on the crew",
      rules.are_questions_for_the_crew(before, after),
    )
    proved require kept_to_crew

    // ## What stays on the record

    // Rule 7
    kept_given_help =
      tx.keeps_rule("help that was given stays", rules.is_given_help_kept(before, after, now))
    proved require kept_given_help

    // Rule 7
    kept_minutes = tx.keeps_rule(
      "the minutes that a helper has worked stay in their day",
      rules.are_worked_minutes_kept(before, after, now),
    )
    proved require kept_minutes

    // Rule 7
    leaves_past = rules.is_past_unchanged(before, after, now)
    tx.guard_rule("a day that has passed isn't changed", leaves_past)
    if not tx.skips_proof {
      proved require if are_lifts_within_jobs(before) { leaves_past }
    }

    // ## How the rows agree

    // Rule 2, which `invariants` tests. A visit is only clear of other stops because its lift was.
    if not tx.skips_proof {
      proved require if has_no_double_booking(before) { has_no_double_booking(after) }
    }
  }

  // These are true of all the rows, so a new release tests them on the rows that it starts with.
  fn invariants(before: State, after: State, edit checks: saved_state.Checks) {
    // Rule 2
    checks.guard_rule(
      "nobody is booked in two places at once",
      rules.is_nobody_double_booked(before, after),
    )

    // Rule 6
    checks.guard_rule("a lift is part of its job", rules.are_requests_within_jobs(before, after))

    // Rule 11 rests on this.
    kept_owners = checks.keeps_rule(
      "a customer's details are saved under the job's technician",
      rules.do_worksheets_follow_jobs(before, after),
    )
    proved require kept_owners

    // Those tests read only the rows that changed, and the proofs above rest on all of them. So a
    // start, where `before` is empty, reads every row, and each change is proved to keep them
    // right.
    starts_sound =
      before.jobs.size() > 0 or (rules.are_all_apart(after) and rules.are_all_within_jobs(after))
    checks.guard_rule("the stored appointments and lifts agree", starts_sound)
    proved require if has_no_double_booking(before) and starts_sound and checks.have_passed() {
      has_no_double_booking(after)
    }

    proved require if are_lifts_within_jobs(before) and starts_sound and checks.have_passed() {
      are_lifts_within_jobs(after)
    }
  }
}
