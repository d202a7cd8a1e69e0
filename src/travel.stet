// How long it takes to drive from one district to another.
import server/store

pub type DriveMinutes = Int where 0 <= it <= 1440, "Enter the drive in minutes, from 0 to 1,440."

// A drive takes as long in either direction, so each pair of districts has one key.
pub fn pair(from: Str, to: Str) -> (Text, Text) {
  claim result == (from, to) or result == (to, from)

  if from <= to { (from, to) } else { (to, from) }
}

// Where someone is. They're at a job, or else at their base.
pub data Place { district_id: Text, job_id: Text? = none }

// A job that has been moved to another district is no longer where it was.
pub fn Place.is_same_job(self, other: Place) -> Bool { @job_id is not none and self == other }

pub data Travel { minutes: store.Table<(Text, Text), DriveMinutes> = store.Table() }

// Returns none if the dispatcher hasn't entered that drive.
pub fn Travel.between(self, from: Str, to: Str) -> DriveMinutes? {
  claim result == @minutes.row(pair(from, to))

  @minutes.get(pair(from, to))
}

pub fn Travel.drive(self, from: Place, to: Place) -> DriveMinutes? {
  if from.is_same_job(to) { 0 } else { @between(from.district_id, to.district_id) }
}

pub proof fn is_the_same_both_ways(travel: Travel, from: Text, to: Text) {
  claim travel.between(from, to) == travel.between(to, from)
}
