// Times, staff lists and rotas for tests.
import system { FakeDisk }
import ./names { Person, RoleName }
import ./rota { Rota }
import ./schedule { Shift }
import ./staff { Staff }
import ./window { Window }

// Loads a staff file that has these bytes.
pub fn load_staff(contents: [u8]) -> Staff {
  var disk = FakeDisk.new()
  disk.files["staff"] = copy contents
  with Fs, Disk, FileInfo, FileControl = take disk { staff.load("staff") }
}

// Nobody on it is a coordinator.
pub fn staff_of(people: [Str]) -> Staff {
  load_staff(people.map(person => "{person} 0 the-secret-token-of-{person}\n").join(""))
}

// Times are in hours from an arbitrary start.
pub fn hour(n: Int) -> Moment { Moment.epoch() + 1h * n }

pub fn hours(from: Int, until: Int) -> Window { Window { from: hour(from), until: hour(until) } }

// Each role's backup is the next, and the last one's is the first. There are no shifts yet.
pub fn ring_of_backups(roles: [RoleName]) -> Rota {
  var rota = Rota.new()
  for role in roles { rota.schedule.set_role(role, none) }
  for i, role in roles { rota.schedule.set_role(role, roles[(i + 1) % roles.size]) }
  rota
}

// Gives the first role to the first holder for that time, and so on.
pub fn add_shifts(edit rota: Rota, roles: [RoleName], holders: [Person?], window: Window) {
  for i, holder in holders {
    person = holder else continue
    rota.schedule.add_shift(Shift { role: roles[i], window, person }, hour(0))
  }
}
