// The admin whom the settings name. That's how the first one is added, and how a lost one is
// replaced.
import settings
import server/members
import ./people { admin_role, name_key }
import ./state { database }

// Adds her, unless her name has been used.
pub fn add_if_new() {
  name = settings.text("ADMIN_NAME") else ""
  everyone = database.members()
  role = match everyone.any_by_name(name) {
    // The library warns if she has less than the role that's asked for.
    some(member) => max(member.role, admin_role)

    // It remembers a leaver's name only if that was once in the settings.
    none if database.state().removed_names.has(name_key(name)) => return Log.line(
      "WARNING: no working admin has the admin's name. Someone who was removed had it, so it isn't added again. To add an admin, give a new name"
    )
    none => role_above(everyone)
  }

  members.add_admin_from_env("ADMIN_NAME", "ADMIN_PASSWORD", database, role)
}

// An admin who is added through the settings outranks everyone before her, so that she can remove
// them, even if they were added that way too.
fn role_above(everyone: members.Members) -> Int {
  highest = everyone.list().items.map(member => member.role).max() else admin_role
  highest + 1
}
