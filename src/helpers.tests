// Times and staff lists for tests.
import system { FakeDisk }
import ./staff { Staff }
import ./window { Window }

// Nobody on it is a coordinator.
pub fn staff_of(people: [Str]) -> Staff {
  lines = people.map(person => "{person} 0 the-secret-token-of-{person}\n")
  var disk = FakeDisk.new()
  disk.files["staff"] = copy lines.join("").bytes
  with Fs, Disk, FileInfo, FileControl = take disk { staff.load("staff") }
}

// Times are in hours from an arbitrary start.
pub fn hour(n: Int) -> Moment { Moment.epoch() + 1h * n }

pub fn hours(from: Int, until: Int) -> Window { Window { from: hour(from), until: hour(until) } }
