// The roles, and the backup that each one's calls climb to.
import server/store
import ./names { RoleName }
import ./refusal { Refusal }

const max_roles = 1_000

pub data Role { backup: RoleName? }

pub type Schedule { pub readonly roles: store.Table<RoleName, Role> = store.Table() }

pub Schedule is store.Tables

pub fn Schedule.new() -> Schedule { Schedule {} }

pub fn Schedule.check_role(self, role: RoleName) {
  if not @roles.has(role) { fail Refusal.no_such_role }
}

// Adds a role, or changes its backup. Two wards may back each other up, so backups can form a ring.
pub fn Schedule.set_role(edit self, role: RoleName, backup: RoleName?) {
  if backup == role { fail Refusal.own_backup }
  if backup is some(other) { @check_role(other) }
  if not @roles.has(role) and @roles.size() >= max_roles { fail Refusal.too_many }
  @roles.put(role, Role { backup })
}
