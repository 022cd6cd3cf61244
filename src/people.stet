// Who someone is, and whether they're an admin.
import error
import unicode
import server/members { Member, Members }
import server/saved_state { Tx }
import ./release { Person }

pub const admin_role = 1

pub fn is_admin(tx: Tx) -> Bool {
  // The routes and the rules both call this, so no rule would notice a slip here. Developers
  // have 0.
  claim result == (tx.role > 0)

  tx.role >= admin_role
}

// Who a change is made by.
pub fn author(tx: Tx) -> Person {
  member = tx.members.get(tx.user_id) else panic("a removed member's writes are refused")
  Person { id: tx.user_id, name: member.name }
}

// Only admins add people, so a name that's an email address needs no confirming.
pub fn named(everyone: Members, name: Str) -> Member { error.found(everyone.any_by_name(name)) }

// Two spellings have the same key if an account takes them for one name.
pub fn name_key(name: Str) -> Text { unicode.fold_simple(unicode.nfc(name)) }
